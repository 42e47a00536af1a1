fn made_up(text: [u8]) -> Piece? { read("f-{codec.hex(text)}-z") }

test "a made-up code names no piece unless a player could have sent it" {
  expect made_up(each("moon", "fox ".repeat(11) + "by")) is not none
  expect made_up(each("", "moon noon moon", "fox ".repeat(12) + "by", "moon mnoo")) is none
  expect made_up(each("MOON", "moon ", "no  moon", "no wipe M-P moon")) is none
  expect read(each("f-z", "f-ff-z", "f-6d6f6f6-z", "f-moon-z", "6d6f6f6e-z", "f-é-z")) is none
}

test "no two letters are side by side in a code's digits, so they can't spell a word such as BED" {
  for word in dictionary.all_words() {
    digits = codec.hex("{word.text} ")
    for at in 0..digits.size by 2 { expect digits[at].is_digit() }
  }
}
