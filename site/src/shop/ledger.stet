// What the browser remembers between visits: each order's bar and best stars, and the latest order.
import json { Json, RawJson }
import ../rules/hint
import ../rules/job { Job, Stars }
import ../rules/order { Order }
import ../rules/rag { Refusal }
import ../rules/steel { Place, Stretch }
import ../rules/stroke { Stroke }
import ../words/dictionary { Word }
import ./customers { Customer }
import ./notation { strokes_of, texts_of }
import ./ticket { Ticket }

part ledger/saved_form, ledger/moves, ledger/promises, ledger/questions

pub type Ledger { entries: Map<Text, Entry> = Map(), latest: Text = "" }
  // A star that's been earned is never taken away.
  claim every method {
    every slip: Ticket { @best(slip) >= (old self).best(slip) }
  }
  // An order that's been saved is never forgotten.
  claim every method {
    every slip: Ticket { @is_saved(slip) or not (old self).is_saved(slip) }
  }

// Any step saves its order, even `:open`. Following a link is no step, unless it's a friend's.
spec fn Ledger.is_saved(self, slip: Ticket) -> Bool { @entries.has(slip.code()) }

pub Ledger is Json

pub fn Ledger.new() -> Ledger {
  claim every slip: Ticket { result.best(slip) == 0 }
  claim every slip: Ticket { is_as_left(result.resume(slip), Job(slip.order())) }

  Ledger {}
}

// A damaged entry counts as none, so its order starts afresh.
fn Ledger.entry(self, slip: Ticket) -> read Entry? {
  found = try @entries.get(slip.code())
  if found.is_damaged(slip) { none } else { found }
}

pub fn Ledger.best(self, slip: Ticket) -> Stars { @entry(slip)?.best else 0 }

// The job as it was left, or a fresh one.
pub fn Ledger.resume(self, slip: Ticket) -> Job {
  claim identical(result.order, slip.order())

  entry = @entry(slip) else return Job(slip.order())
  entry.job(slip.order())
}

// Nothing that a player could see differs. A job that ended in a match comes back as handed over.
spec fn is_as_left(resumed: Job, left: Job) -> Bool {
  identical(resumed.order, left.order)
    and resumed.played == left.played
    and resumed.way == left.way
    and resumed.help == left.help
    and resumed.is_finished() == left.is_finished()
}

fn Ledger.record(edit self, slip: Ticket, work: Job) {
  proved require identical(work.order, slip.order())

  // A finished job's stars are stored if they're the best so far, and an unfinished one earns none.
  claim if work.is_finished() {
    @best(slip) == max(old @best(slip), work.stars())
  } else {
    @best(slip) == old @best(slip)
  }

  claim every other: Ticket { other == slip or @best(other) == (old self).best(other) }

  // The next visit opens this order, and finds its job as it was left.
  claim @latest_ticket() == slip and @is_saved(slip)
  claim is_as_left(@resume(slip), work)
  claim every other: Ticket {
    other == slip or identical(@resume(other), (old self).resume(other))
  }

  // Stars are kept even under a code that names no ticket in this version of the game.
  claim every code, entry in old @entries {
    code == slip.code() or (@entries.get(code)?.best else 0) >= entry.best
  }

  prove every other: Ticket { other == slip or other.code() != slip.code() } by {
    ticket.codes_differ(other, slip)
  }

  earned = if work.is_finished() { work.stars() } else { 0 }
  @latest = slip.code()
  @entries[@latest] = Entry.of(work, max(@best(slip), earned))
}
