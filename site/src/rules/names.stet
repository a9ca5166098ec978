// The guide tells cables apart by name, and routes too. So each needs one, and no two of a kind may
// have names that differ only in their case or the spaces around them.
import unicode

pub type NameFault = blank | taken

// The names that the cables have, or those that the routes have.
pub type Names { keys: Set<Text> }

pub fn Names.new(taken: [Str] = []) -> Names {
  Names { keys: Set.of(taken.map(name => unicode.name_key(name))) }
}

// Adds a name, or returns why it can't be had.
pub fn Names.add(edit self, name: Str) -> NameFault? {
  if unicode.trim(name).is_empty() { return :blank }
  if @keys.add(unicode.name_key(name)) { none } else { :taken }
}

test "a name can be had once, unless it's blank" {
  var names = Names(["West"])
  expect names.add(each("", " ", "\u{a0}")) == :blank
  expect names.add(each("West", " WEST ")) == :taken
  expect names.add("East") is none
  expect names.add("east") == :taken
}
