import ./color { Standard }

fn coded(standard: Standard, count: Size, tube_size: Size) -> ColorCode {
  ColorCode.from(count, tube_size, standard.colors(), standard.colors()) else panic("it fits")
}

test "the same number has other colors in a cable with smaller tubes" {
  expect coded(:tia, 48, 12).pair_of(12) == Pair { tube: :blue, strand: :aqua }
  expect coded(:tia, 48, 12).pair_of(13) == Pair { tube: :orange, strand: :blue }
  expect coded(:tia, 48, 6).pair_of(13) == Pair { tube: :green, strand: :blue }
  expect coded(:din, 48, 8).pair_of(13) == Pair { tube: :green, strand: :white }
}

test "the largest cable ends in ringed colors" {
  expect coded(:tia, 576, 24).pair_of(13) == Pair { tube: :blue, strand: :ringed_blue }
  expect coded(:s12, 576, 24).pair_of(576) == Pair { tube: :ringed_rose, strand: :ringed_rose }
}

test "a last tube that's partly filled has only its first colors" {
  code = coded(:tia, 18, 12)
  expect code.numbers_in(1) == [13, 14, 15, 16, 17, 18]
  expect code.number_of(Pair { tube: :orange, strand: :white }) == 18
  expect code.number_of(Pair { tube: :orange, strand: :red }) is none
  expect code.number_of(Pair { tube: :green, strand: :blue }) is none
  expect code.pair_of(19) is none and code.pair_of(0) is none
}

test "counting through the tubes by hand gives the same numbers" {
  code = coded(each(Standard.tia, Standard.din, Standard.s12, Standard.abnt), 48, each(2, 6, 8, 24))
  var number = 0
  for tube in code.tubes.colors {
    for strand in code.strands.colors {
      number += 1
      expect code.pair_of(number) == Pair { tube, strand }
      expect code.number_of(Pair { tube, strand }) == number
    }
  }

  expect number == 48
}

test "a code that couldn't name every strand is refused" {
  colors = Standard.tia.colors()
  expect ColorCode.from(4, 2, colors, [:red, :red]) is none
  expect ColorCode.from(50, 2, colors, colors) is none
  expect ColorCode.from(0, 12, colors, colors) is none
  expect ColorCode.from(12, 0, colors, colors) is none
}
