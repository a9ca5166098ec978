import ./color_code { StrandCount }

expect write([21, 3, 1, 2, 9, 22]) == "1–3, 9, 21–22"
expect parse(" 7, 1 - 3,2,", 7) == [1, 2, 3, 7]
expect parse(each("", "0", "13", "4-2", "1-", "-1", "1-2-3", "1 2", "blue"), 12) is none

test "what's written reads back" (first: StrandCount, rest: List<StrandCount>) {
  numbers = ([first] + rest).map(number => Int(number))
  expect parse(write(numbers), 576) == Set.of(numbers).keys().sorted()
}
