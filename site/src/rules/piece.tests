import ./helpers { job_after, picked_word, spelled, words }
import ./steel { Stretch }

const knight = "castle lance steed armor"

fn sent(played: Str) -> Text {
  made = of(job_after(knight, played)) catch flaw { return flaw.name }
  "{spelled(stroke.of_words(made.words))}, par {made.order().par()}"
}

test sent {
  "moon"           => "moon, par 2"
  "lance castle"   => "lance castle, par 3"
  ""               => "no_color"
  "moon noon moon" => "gray"
}

test "twelve words can be sent, even if most changed no color, and thirteen can't" {
  expect sent("fox ".repeat(11) + "by") == "fox ".repeat(11) + "by, par 18"
  expect sent("fox ".repeat(12) + "by") == "too_many_words"
}

test "a wipe isn't one of the twelve words" {
  expect sent("fox ".repeat(11) + "by A-E") == "fox ".repeat(11) + "by, par 18"
}

test "a wiped bar is sent only if its words alone give the same colors" {
  expect sent(each("clock A-E noon", "clock noon M-P")) == "clock noon, par 3"
  expect sent(each("clock N-O noon", "no M-P moon")) == "needs_rag"

  // Without its wipes this one would be gray, but that isn't what the player sees.
  expect sent("moon M-P noon M-P moon") == "needs_rag"
}

test "words make no piece if their bar couldn't be sent" {
  expect made_by(words(each("", "moon noon moon", "fox ".repeat(13)))) is none
  expect made_by(words("fox ".repeat(12))) is not none
}

test "a bar that's sent is matched by its words, for three stars" (moves: List<(u16, Place?)>) {
  set_time_limit(120s)
  listed = dictionary.all_words()
  var work = job_after(knight, "")
  for (pick, wiped) in moves {
    work.play(:word(picked_word(pick, listed)))
    if wiped is some(first) { work.play(:wipe(Stretch.between(first, min(first + 4, 25)))) }
    made = of(work) catch _ { continue }
    var friend = Job(made.order())
    for word in made.words { friend.play(:word(word)) }
    expect friend.bar.pattern() == work.bar.pattern() and friend.stars() == 3
  }
}
