// The form that an order's bar is saved in, and how saved text is read, even if it's damaged.
part of ledger

// Only the strokes are kept, and the bar is made again from them, so no saved text can give a bar
// that the rules couldn't.
//
// The two flags are the job's `Help`: `was_helped` is `:before_finish`, `was_helped_later` is
// `:after_finish`, and neither is `:unused`. If saved text has both, the first one counts.
data Entry {
  played: List<Text> = [],
  was_helped: Bool = false,
  is_finished: Bool = false,
  best: Stars = 0,
  was_helped_later: Bool = false,
  way: List<Text> = [],
}

// Hints were once the only help, and browsers still hold saves under that name.
Entry is Json { was_helped as "was_hinted" }

fn Entry.of(work: Job, best: Stars) -> Entry {
  claim result.best == best and is_as_left(result.job(work.order), work)

  Entry {
    played: texts_of(work.played),
    was_helped: work.help == :before_finish,
    was_helped_later: work.help == :after_finish,
    is_finished: work.is_finished(),
    best,
    way: texts_of(work.way),
  }
}

fn Entry.job(self, order: Order) -> Job {
  var work = Job.after_strokes(order, strokes_of(@played), is_helped: @was_helped)
  work.note_way(strokes_of(@way))
  if @is_finished { work.hand_over() }
  if @was_helped_later { work.note_help() }
  work
}

// Whether it has a wipe that the rules refuse. Telling that takes its order, which is slow to make,
// so it's asked only as an entry is used, and not of every entry as the ledger is read.
fn Entry.is_damaged(self, slip: Ticket) -> Bool {
  written = notation.wipe_count(@played)
  written > 0 and @job(slip.order()).wipe_count() < written
}

pub fn from_text(text: Str) -> Ledger? {
  json.decode_saved<Ledger>(text) catch _ { return salvage(text) }
}

// A saved ledger whose parts are still to be read.
data Unread is Json { entries: Map<Text, RawJson> = Map(), latest: RawJson? = none }

// Each part is read by itself, so that a damaged one costs no other order its stars or its bar.
fn salvage(text: Str) -> Ledger? {
  parts = try json.try_decode<Unread>(text)
  var book = Ledger()
  for code, part in parts.entries {
    if json.try_decode<Entry>(part.text()) is some(entry) { book.entries[code] = entry }
  }

  if parts.latest is some(part) and json.try_decode<Text>(part.text()) is some(code) {
    book.latest = code
  }

  book
}
