// A loss as it's typed. A field that's tied to a plain number takes only its language's decimal
// mark, which a phone's number pad may not have.
import unicode
import ./rules/route { Decibels, Loss }
import ./words

pub const what_is_accepted = "Enter a loss from 0 to 99 dB, with up to three decimals."

pub fn loss_in(text: Str) -> Loss? {
  var plain = ""
  for char in unicode.trim(text).chars {
    plain.add(match unicode.digit_value(char) {
      some(digit) => "{digit}"
      none if char is ',' | '٫' => "."
      none => "{char}"
    })
  }

  Loss.of(try Decibels.read(plain))
}

expect loss_in(each("0,03", "0.03", ",03", ".03", " +0,0300 ")) == 0.03
expect loss_in(each("1", "1,", "1.", "1,000")) == 1

expect loss_in(each("", ",", "0,0,3", "0.0,3", "1,000.5", "0,0301", "-0,01", "99,001", "0 3"))
  is none

test "what a field shows is read back as the same loss" (loss: Loss) {
  expect loss_in(words.figure(loss)) == loss
}
