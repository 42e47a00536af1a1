import ./helpers { heats_at, job_after, stretch_of, strokes, words }

test "each segment is under, over or matched" {
  // MOON orders M straw, N bronze and O purple. MOM makes M bronze, and N and O straw.
  job = job_after("moon", "mom")
  expect job.fits()[11..16] == [:matched, :over, :under, :under, :matched]
  expect job.matched_count() == 23 and not job.is_finished()
}

test "a perfect match ends the job, and later words are ignored" {
  job = job_after("moon", "moon zebra")
  expect job.is_finished() and job.played == strokes("moon")
}

test "a bar that's been handed over takes no more words" {
  var job = job_after("moon", "on")
  job.hand_over()
  job.play(strokes("moon")[0])
  expect job.is_finished() and job.played == strokes("on")
}

test "par is half as many words again as the recipe, rounded up" {
  recipes = ["on", "on on", "on on on", "on on on on"]
  expect recipes.map(recipe => Order(words(recipe)).par()) == [2, 3, 5, 6]
}

test "three stars need a match within par, by any words, with no hint" {
  expect job_after("moon", "mono").stars() == 3

  var hinted = job_after("moon", "")
  hinted.note_help()
  hinted.play(strokes("moon")[0])
  expect hinted.stars() == 2
}

test "a match at par earns three stars, and one past it earns two" {
  expect job_after("myself", "my self").stars() == 3
  expect job_after("famous", "of am us").stars() == 2
}

test "three wrong letters earn a star, but four don't, and nor does a blank bar" {
  expect job_after("moon", "hay moon").stars() == 1
  expect job_after("moon", "wavy moon").stars() == 0
  expect job_after("moon", "").stars() == 0
}

test "a hint still costs the third star after later words, and after handing over" {
  var job = job_after("myself", "")
  job.note_help()
  for made in strokes("my self") { job.play(made) }
  expect job.stars() == 2
  job.hand_over()
  expect job.stars() == 2
}

test "wipes aren't words or help, so three in a row cost no star" {
  job = job_after("moon", "no M N O-P moon")
  expect (job.word_count(), job.wipe_count(), job.stars()) == (2, 3, 3)
}

test "a refused wipe costs nothing" {
  (played, letters, reason) = each(
    ("", "A-E", Refusal.cold),
    ("no M-P", "N", Refusal.cold),
    ("no", "L-Q", Refusal.too_long),
    ("no L Q N", "O", Refusal.none_left),
    ("moon", "O", Refusal.finished),
  )
  expect job_after("moon", played).refusal(stretch_of(letters)) == reason
  expect job_after("moon", "{played} {letters}") == job_after("moon", played)
}

test "a bar that's been handed over takes no wipe" {
  var job = job_after("moon", "no")
  job.hand_over()
  expect job.refusal(stretch_of("N")) == Refusal.finished
}

test "a wipe can't mend an overheated letter" {
  job = job_after("moon", "no M-O moon P")
  expect heats_at(job.bar, "P") == [0] and job.fits()[15] == :over and job.matched_count() == 25
}

test "no time passes in a wipe, so the rest of the bar doesn't cool" {
  expect job_after("clock noon", "clock A-E noon").stars() == 3
  cooled = job_after("clock noon", "clock N-O noon")
  expect cooled.bar.pattern()[13..15] == [:purple, :purple] and cooled.matched_count() == 24
}
