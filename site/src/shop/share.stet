// A result to paste to a friend. It shows the bar, and keeps the words and wiped letters a secret.
import ../rules/job { Job }
import ../rules/temper { Temper }
import ./remarks

table square(shade: Temper) -> Str {
  :bare   => "⬜"
  :straw  => "🟨"
  :bronze => "🟫"
  :purple => "🟪"
  :blue   => "🟦"
  :gray   => "⬛"
}

// The bar is in two halves, since 26 squares would wrap on a phone.
pub fn message(work: Job, link: Str) -> Text {
  stars = "★".repeat(work.stars()) + "☆".repeat(3 - work.stars())
  squares = work.bar.pattern().map(shade => Text(square(shade)))
  [
    "Tempering the Alphabet {stars} {remarks.tally(work)}",
    squares[..13].join(""),
    squares[13..].join(""),
    "{link}",
  ].join("\n")
}
