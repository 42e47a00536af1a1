test "the list is in order, with no repeats and nothing but lowercase letters" {
  expect listed.texts.size > 19_000
  for i in 1..listed.texts.size { expect listed.texts[i - 1] < listed.texts[i] }
  expect listed.texts.all(word => word.size >= 2 and word.bytes.all(letter => letter is 'a'..='z'))
}

test "every listed word is found" { expect listed.texts.all(text => find(text)?.text == text) }

test "words are found with their endings, and misspellings aren't" {
  expect find(each("anvils", "quenches", "hotter", "forging", "struck", "the")) is not none
  expect find(each("", "e", "eee", "hoter", "forgeing", "striked", "zzzz", "two words")) is none
}

test "completions are longer than what was typed, and the shortest come first" {
  expect completions("quench").map(word => word.text) == ["quenched", "quenches", "quenching"]
  expect completions("zzz").is_empty()
}
