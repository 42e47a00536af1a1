import ../rules/helpers { job_after, words }

test "a forecast doesn't blame a word for a letter that was overheated before it" {
  expect forecast(job_after("moon", "us"), words("moon")[0]) == "MOON would finish M–O."
}
