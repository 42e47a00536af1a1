import ./helpers { job_after, words }

test "each segment is under, over or matched" {
  // MOON orders M straw, N bronze and O purple. MOM makes M bronze, and N and O straw.
  job = job_after("moon", "mom")
  expect job.fits()[11..16] == [:matched, :over, :under, :under, :matched]
  expect job.matched_count() == 23 and not job.is_finished()
}

test "a perfect match ends the job, and later words are ignored" {
  job = job_after("moon", "moon zebra")
  expect job.is_finished() and job.played == words("moon")
}

test "a bar that's been handed over takes no more words" {
  var job = job_after("moon", "on")
  job.hand_over()
  job.play(words("moon")[0])
  expect job.is_finished() and job.played == words("on")
}

test "par is half as many words again as the recipe, rounded up" {
  recipes = ["on", "on on", "on on on", "on on on on"]
  expect recipes.map(recipe => Order(words(recipe)).par()) == [2, 3, 5, 6]
}

test "three stars need a match within par, by any words, with no hint" {
  expect job_after("moon", "mono").stars() == 3

  var hinted = job_after("moon", "")
  hinted.note_help()
  hinted.play(words("moon")[0])
  expect hinted.stars() == 2
}

test "a match at par earns three stars, and one past it earns two" {
  expect job_after("myself", "my self").stars() == 3
  expect job_after("famous", "of am us").stars() == 2
}

test "three wrong letters earn a star, but four don't, and nor does a blank bar" {
  expect job_after("moon", "hay moon").stars() == 1
  expect job_after("moon", "wavy moon").stars() == 0
  expect job_after("moon", "").stars() == 0
}

test "a hint still costs the third star after later words, and after handing over" {
  var job = job_after("myself", "")
  job.note_help()
  for word in words("my self") { job.play(word) }
  expect job.stars() == 2
  job.hand_over()
  expect job.stars() == 2
}
