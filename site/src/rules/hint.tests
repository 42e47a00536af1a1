import ./helpers { job_after }

test "hints follow the recipe for as long as the player does" {
  expect next_word(job_after("hedge leek onion", ""))?.text == "hedge"
  expect next_word(job_after("hedge leek onion", "hedge leek"))?.text == "onion"
}

test "off the recipe, the hint is the shortest word that gets closest" {
  // Only M and Y still need heat.
  expect next_word(job_after("myself", "self"))?.text == "my"
}

test "there's no hint when no word can help" {
  expect next_word(job_after("moon", "moons")) is none
}
