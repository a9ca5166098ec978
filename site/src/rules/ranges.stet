// Lists of strand numbers as a work order writes them, such as "1-4, 21".

// Returns none unless the text names some strands, and only those from 1 to `count`.
pub fn parse(text: Str, count: Int) -> List<Int>? {
  var numbers = Set<Int>()
  for piece in text.replace("–", "-").split(',') {
    if piece.is_blank() { continue }
    (start, stop) = piece.cut('-')
    first = try start.trim().to_int()
    last = try (stop else start).trim().to_int()
    if not (1 <= first <= last <= count) { return none }
    for number in first..=last { numbers.add(number) }
  }

  if numbers.is_empty() { none } else { numbers.keys().sorted() }
}

pub fn write(numbers: [Int]) -> Text {
  var runs = List<(Int, Int)>()
  for number in numbers.sorted() {
    if edit runs.last() is some(run) and number <= run.1 + 1 {
      run.1 = number
    } else {
      runs.push((number, number))
    }
  }

  runs.map(((first, last)) => if first == last { "{first}" } else { "{first}–{last}" }).join(", ")
}
