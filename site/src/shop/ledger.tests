// The tests in ledger/ use these constants and this helper too.
import ../rules/helpers { job_after }

const astronomer = Ticket.book(:astronomer)

const slips: List<Ticket> = [astronomer, :book(:farmer), :book(:banker)]

// Saves the ledger as text and reads it back, as the page does.
fn reload(edit book: Ledger) {
  book = from_text(json.encode(book)) else panic("it reads back")
}

test "only a finished job earns stars, and a fresh bar keeps them" {
  var book = Ledger(), work = job_after("moon", "moons")
  book.record(astronomer, work)
  expect book.best(astronomer) == 0
  work.hand_over()
  book.record(astronomer, work)
  expect book.best(astronomer) == 1
  book.record(astronomer, job_after("moon", ""))
  expect book.best(astronomer) == 1 and book.best(:book(:farmer)) == 0
}

test "a job resumes as it was left" (
  was_hinted: Bool,
  was_handed_over: Bool,
  was_helped_later: Bool,
) {
  var book = Ledger(), work = job_after("moon", each("no mom", "no M-P L mom N"))
  if was_hinted { work.note_help() }
  if was_handed_over { work.hand_over() }
  if was_helped_later { work.note_help() }
  book.record(astronomer, work)
  expect json.decode<Ledger>(json.encode(book)).resume(astronomer) == work
}

test "the best stars rise with a better bar, and stay after a worse one" {
  var book = Ledger(), bests = List<Int>()
  for played in ["zoo", "moons", "moon", "moons", "zoo"] {
    var work = job_after("moon", played)
    work.hand_over()
    book.record(astronomer, work)
    bests.push(book.best(astronomer))
  }

  expect bests == [0, 1, 3, 3, 3]
}
