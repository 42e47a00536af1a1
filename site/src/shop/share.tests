import ../rules/helpers { job_after }

test "blue and gray have their own squares" {
  expect message(job_after("moon", "feed assesses"), "link").lines()[1..3]
    == ["🟨⬜⬜🟫🟦🟫⬜⬜⬜⬜⬜⬜⬜", "⬜⬜⬜⬜🟫⬛🟫⬜⬜⬜⬜⬜⬜"]
}
