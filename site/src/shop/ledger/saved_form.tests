import ../../rules/helpers { job_after, words }

// Each of those orders has three stars and a finished bar.
fn full_book() -> Ledger {
  var book = Ledger()
  for slip in slips { book.apply(slip, :fire(slip.order().recipe[0])) }
  book
}

test "a sound ledger reads back whole" (book: Ledger) {
  expect from_text(json.encode(book)) == book
}

test "wipes are saved in their places among the words" {
  var book = Ledger()
  book.record(astronomer, job_after("moon", "zebra A V-Z no M-P"))
  expect json.encode(book).contains(`"played":["zebra","wipe A-A","wipe V-Z","no","wipe M-P"]`)
}

test "whatever is saved for one order, the others are read as they were" (junk: json.Sample) {
  (book, value) = (full_book(), json.encode(junk.tree()))
  fields = ["played", "was_hinted", "is_finished", "best", "was_helped_later", "way"]
  for slip in slips {
    (key, sound) = (json.quote(slip.code()), json.encode(book.entries[slip.code()]))
    for entry in [value] + fields.map(field => "\{{json.quote(field)}:{value}}") {
      var expected = copy book
      match json.try_decode<Entry>(entry) {
        some(readable) => expected.entries[slip.code()] = readable
        none => _ = expected.entries.swap_remove(slip.code())
      }

      expect from_text(json.encode(book).replace("{key}:{sound}", "{key}:{entry}")) == expected
    }
  }
}

test "an entry that's out of range or oddly written is left out" {
  entry = each(`{"best":7}`, `{"best":-1}`, `{"best":1,"best":2}`, `{"played":[7]}`, "null")
  text = json.encode(full_book()).replace(`"farmer":`, `"queen":` + entry + `,"farmer":`)
  expect from_text(text) == full_book()
}

test "an entry whose word isn't listed keeps its stars" {
  book = from_text(`{"entries":{"queen":{"played":["\ud800"],"best":2},"farmer":{"best":7}}}`)
  expect book?.best(:book(:queen)) == 2 and book?.resume(:book(:queen)).played == []
}

test "whatever is saved as the latest order, no entry is lost" (junk: json.Sample) {
  latest = `"latest":` + json.encode(junk.tree())
  text = json.encode(full_book()).replace(`"latest":"banker"`, latest)
  expect from_text(text)?.entries == full_book().entries
}

test "an entry with a wipe that the rules refuse starts its own order afresh, and no other" {
  played = each(
    `["wipe A-E"]`,
    `["no","wipe M-P","wipe N-N","moon"]`,
    `["no","wipe L-Q"]`,
    `["no","wipe L-L","wipe M-M","wipe N-N","wipe O-O"]`,
    `["moon","wipe O-O"]`,
    `["zebra","wipe Z-A"]`,
    `["zebra","wipe Z-["]`,
    `["no","wipe "]`,
  )
  damaged = `{"entries":{"astronomer":{"best":2,"was_hinted":true,"played":` + played + "}"
  expect from_text(damaged + "}}")?.is_new_player() == true

  var book = from_text(damaged + `,"farmer":{"played":["fed","wipe C-G"],"best":3}}}`)
    else panic("that's a ledger")
  expect book.resume(astronomer) == job_after("moon", "") and book.best(astronomer) == 0
  expect book.unfinished() == [:book(:farmer)]

  book.apply(astronomer, :fire(words("no")[0]))
  expect book.resume(astronomer) == job_after("moon", "no") and book.best(astronomer) == 0
  expect book.resume(:book(:farmer)) == job_after("feed", "fed C-G")
    and book.best(:book(:farmer)) == 3
}
