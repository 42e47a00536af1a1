import ../rules/helpers { job_after, words }

test "a forecast doesn't blame a word for a letter that was overheated before it" {
  expect forecast(job_after("moon", "us"), words("moon")[0]) == "MOON would finish M–O."
}

test "a match past par, with no help, is told what the third star takes" {
  expect appraisal(job_after("famous", "of am us"))
    == "Every color matches, in 3 words. The third star takes 2 or fewer, with no help."
}
