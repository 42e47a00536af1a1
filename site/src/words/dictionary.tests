import ../rules/helpers { fingerprint }

test "the list is in order, with no repeats and nothing but lowercase letters" {
  expect listed.texts.size > 19_000
  for i in 1..listed.texts.size { expect listed.texts[i - 1] < listed.texts[i] }
  expect listed.texts.all(word => word.size >= 2 and word.bytes.all(letter => letter is 'a'..='z'))
}

test "every listed word is found" { expect listed.texts.all(text => find(text)?.text == text) }

test "words are found with their endings, and misspellings aren't" {
  expect find(each("anvils", "quenches", "hotter", "forging", "struck", "the")) is not none
  expect find(each("", "e", "eee", "hoter", "forgeing", "striked", "zzzz", "two words")) is none
}

test "completions are longer than what was typed, and the shortest come first" {
  expect completions("quench").map(word => word.text) == ["quenched", "quenches", "quenching"]
  expect completions("zzz").is_empty()
}

test "verbs made from nouns and adjectives are listed, and so are words with a suffix" {
  wanted = """
    cools cooled cooling cleaned cleared hedged banded deeded helpful darkness movement connection
    appearance independent bluing calms clocked controlled panicking colorful hardness equipment
    inventions
    """
  for text in wanted.words() { expect find(text)?.text == text }
  expect find(each("coolled", "controled", "panicing")) is none
}

// The list's size and fingerprint at first, and then after each batch in added/. A new batch gets a
// new row, and changes none of these. So never update a row: if one fails, a word may have gone,
// and saved bars would lose it. Undo the change to the old files.
const editions = [
  (19_809, "65fb79e12a5f81f9"),  // The first list
  (19_823, "4b2e4436179087f3"),  // 01-asked-for.txt
  (21_494, "54ff996957bf98a4"),  // 02-verb-forms.txt
  (22_551, "4d0748457e5a094a"),  // 03-suffixes.txt
]

test "every word that has ever been listed still is" {
  expect editions.size == batches.size + 1
  for batch_count, edition in editions {
    kept = spell_out(batches[..batch_count]).texts.filter(text => find(text) is not none)
    expect (kept.size, fingerprint(kept.join(" "))) == edition
  }
}
