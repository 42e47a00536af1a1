// What the browser remembers between visits.
import json { Json }
import ../rules/job { Job, Stars }
import ../rules/order { Order }
import ../words/dictionary
import ./customers { Customer }
import ./ticket { Ticket }

// Only the words are kept, and the bar is made again from them, so no saved text can give a bar
// that the rules couldn't.
data Entry is Json {
  played: List<Text> = [],
  was_hinted: Bool = false,
  is_finished: Bool = false,
  best: Stars = 0,
}

spec fn is_as_left(resumed: Job, left: Job) -> Bool {
  identical(resumed.order, left.order)
    and resumed.played == left.played
    and resumed.was_hinted == left.was_hinted
    and resumed.is_finished() == left.is_finished()
}

fn Entry.of(work: Job, best: Stars) -> Entry {
  claim result.best == best and is_as_left(result.job(work.order), work)

  Entry {
    played: work.played.map(word => word.text),
    was_hinted: work.was_hinted,
    is_finished: work.is_finished(),
    best,
  }
}

fn Entry.job(self, order: Order) -> Job {
  var work = Job.after_words(order, @played.filter_map(text => dictionary.find(text)))
  if @was_hinted { work.note_hint() }
  if @is_finished { work.hand_over() }
  work
}

pub type Ledger { entries: Map<Text, Entry> = Map(), latest: Text = "" }
  // A star that's been earned is never taken away.
  claim every method {
    every slip: Ticket { @best(slip) >= (old self).best(slip) }
  }

pub Ledger is Json

pub fn Ledger.new() -> Ledger {
  claim every slip: Ticket { result.best(slip) == 0 }
  claim every slip: Ticket { is_as_left(result.resume(slip), Job(slip.order())) }

  Ledger {}
}

pub fn Ledger.best(self, slip: Ticket) -> Stars { @entries.get(slip.code())?.best else 0 }

pub fn Ledger.is_new_player(self) -> Bool { @entries.all((_, entry) => entry.best == 0) }

pub fn Ledger.latest_ticket(self) -> Ticket? { ticket.from_code(@latest) }

// The next customer in the book who has given no stars yet, going round to the front if need be.
pub fn Ledger.next_waiting(self, after: Ticket) -> Ticket? {
  slips = Customer.all.map(customer => Ticket.book(customer))
  start = slips.find(after) else 0
  (slips[start..] + slips[..start]).first_where(slip => slip != after and @best(slip) == 0)
}

pub fn Ledger.record(edit self, slip: Ticket, work: Job) {
  // A finished job's stars are stored if they're the best so far, and an unfinished one earns none.
  claim if work.is_finished() {
    @best(slip) == max(old @best(slip), work.stars())
  } else {
    @best(slip) == old @best(slip)
  }

  claim every other: Ticket { other == slip or @best(other) == (old self).best(other) }

  // The next visit opens this order, and finds its job as it was left.
  claim @latest_ticket() == slip
  claim if identical(work.order, slip.order()) { is_as_left(@resume(slip), work) }
  claim every other: Ticket {
    other == slip or identical(@resume(other), (old self).resume(other))
  }

  // Stars are kept even under a code that names no ticket in this version of the game.
  claim every code, entry in old @entries { (@entries.get(code)?.best else 0) >= entry.best }

  earned = if work.is_finished() { work.stars() } else { 0 }
  @latest = slip.code()
  @entries[@latest] = Entry.of(work, max(@best(slip), earned))
}

// The job as it was left, or a fresh one.
pub fn Ledger.resume(self, slip: Ticket) -> Job {
  claim identical(result.order, slip.order())

  entry = @entries.get(slip.code()) else return Job(slip.order())
  entry.job(slip.order())
}
