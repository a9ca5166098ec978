// Converts between a strand's number, which the plan uses, and its pair of colors, which is all
// that can be seen in the joint.
import json { Json }
import ./color { Color, ColorOrder }

// There are 24 colors for a tube, and 24 for a strand.
pub type StrandCount = Int where 1 <= it <= 576, "Enter from 1 to 576."

pub data Pair { tube: Color, strand: Color }

// Strands are numbered from 1, tube after tube. Only the last tube may be partly filled.
pub data ColorCode { tubes: ColorOrder, strands: ColorOrder, count: Size }
  where (tubes.colors.size - 1) * strands.colors.size
    < count
    <= tubes.colors.size * strands.colors.size

pub ColorCode is Json

// Takes as many of each list's colors as a cable of this size needs. Returns none if there are too
// few, or if one of them comes twice.
pub fn ColorCode.from(
  count: Size,
  tube_size: Size,
  tubes: [Color],
  strands: [Color],
) -> ColorCode? {
  claim if result is some(code) {
    code.count == count
      and code.tube_size() == tube_size
      and code.tubes.colors.is_prefix_of(tubes)
      and code.strands.colors.is_prefix_of(strands)
  }

  if not (1 <= tube_size <= strands.size) { return none }
  tube_count = count.ceil_div(tube_size)
  if tube_count > tubes.size { return none }
  ColorCode {
    tubes: try ColorOrder.from(tubes[..tube_count]),
    strands: try ColorOrder.from(strands[..tube_size]),
    count,
  }
}

pub fn ColorCode.tube_size(self) -> Int { @strands.colors.size }

pub fn ColorCode.pair_of(self, number: Int) -> Pair? {
  claim (result is not none) == (1 <= number <= @count)

  if not (1 <= number <= @count) { return none }
  Pair {
    tube: @tubes.colors[(number - 1) / @tube_size()],
    strand: @strands.colors[(number - 1) % @tube_size()],
  }
}

pub fn ColorCode.number_of(self, pair: Pair) -> Int? {
  tube = try @tubes.colors.find(pair.tube)
  strand = try @strands.colors.find(pair.strand)
  number = tube * @tube_size() + strand + 1
  if number <= @count { number } else { none }
}

// The numbers of the strands in a tube. The first tube is 0.
pub fn ColorCode.numbers_in(self, tube: Int) -> List<Int> {
  // The map paints each strand by its place in this list, and that's where live marks are made.
  claim if @tubes.colors.get(tube) is some(color) {
    every at, strand in @strands.colors {
      result.get(at) == @number_of(Pair { tube: color, strand })
    }
  }

  before = tube * @tube_size()
  List.filled_by(min(@tube_size(), @count - before), at => before + at + 1)
}

pub fn ColorCode.tube_of(self, number: Int) -> Int {
  claim if @pair_of(number) is some(pair) { @tubes.colors.get(result) == pair.tube }

  (number - 1) / @tube_size()
}

pub proof fn counts_tube_by_tube(code: ColorCode, tube: Size, strand: Size) {
  require tube < code.tubes.colors.size and strand < code.strands.colors.size

  spec number = tube * code.strands.colors.size + strand + 1
  spec pair = Pair { tube: code.tubes.colors[tube], strand: code.strands.colors[strand] }
  claim if number <= code.count { code.number_of(pair) == number }
}

pub proof fn number_comes_back(code: ColorCode, number: Int) {
  claim if code.pair_of(number) is some(pair) { code.number_of(pair) == number }
}

pub proof fn pair_comes_back(code: ColorCode, pair: Pair) {
  claim if code.number_of(pair) is some(number) { code.pair_of(number) == pair }
}

// A pair that's carried over to another cable, and back, is the pair that it was.
pub proof fn pair_comes_back_across(here: ColorCode, there: ColorCode, pair: Pair) {
  claim if here.number_of(pair) is some(number) and number <= there.count {
    there.pair_of(number) is some(other)
      and there.number_of(other) is some(back)
      and here.pair_of(back) == pair
  }
}
