// What the browser remembers between visits.
import json { Json, RawJson }
import ../rules/hint
import ../rules/job { Job, Stars }
import ../rules/order { Order }
import ../rules/rag { Refusal }
import ../rules/steel { Place, Stretch }
import ../rules/stroke { Stroke }
import ../words/dictionary { Word }
import ./customers { Customer }
import ./notation { strokes_of, texts_of }
import ./ticket { Ticket }

// Only the strokes are kept, and the bar is made again from them, so no saved text can give a bar
// that the rules couldn't.
data Entry {
  played: List<Text> = [],
  was_helped: Bool = false,
  is_finished: Bool = false,
  best: Stars = 0,
  was_helped_later: Bool = false,
  way: List<Text> = [],
}

Entry is Json { was_helped as "was_hinted" }

spec fn is_as_left(resumed: Job, left: Job) -> Bool {
  identical(resumed.order, left.order)
    and resumed.played == left.played
    and resumed.way == left.way
    and resumed.help == left.help
    and resumed.is_finished() == left.is_finished()
}

fn Entry.of(work: Job, best: Stars) -> Entry {
  claim result.best == best and is_as_left(result.job(work.order), work)

  Entry {
    played: texts_of(work.played),
    was_helped: work.help == :before_finish,
    was_helped_later: work.help == :after_finish,
    is_finished: work.is_finished(),
    best,
    way: texts_of(work.way),
  }
}

fn Entry.job(self, order: Order) -> Job {
  var work = Job.after_strokes(order, strokes_of(@played), is_helped: @was_helped)
  work.note_way(strokes_of(@way))
  if @is_finished { work.hand_over() }
  if @was_helped_later { work.note_help() }
  work
}

// Whether it has a wipe that the rules refuse. Telling that takes its order, which is slow to make,
// so it's asked only as an entry is used, and not of every entry as the ledger is read.
fn Entry.is_damaged(self, slip: Ticket) -> Bool {
  written = notation.wipe_count(@played)
  written > 0 and @job(slip.order()).wipe_count() < written
}

// A damaged entry's order starts afresh, so its bar is fresh and unfinished.
fn Entry.is_listed(self, slip: Ticket) -> Bool {
  if slip is :friend(_) {
    not @is_finished or @is_damaged(slip)
  } else {
    not @played.is_empty() and not @is_finished and not @is_damaged(slip)
  }
}

pub type Ledger { entries: Map<Text, Entry> = Map(), latest: Text = "" }
  // A star that's been earned is never taken away.
  claim every method {
    every slip: Ticket { @best(slip) >= (old self).best(slip) }
  }
  // An order that's been opened is never forgotten.
  claim every method {
    every slip: Ticket { @was_opened(slip) or not (old self).was_opened(slip) }
  }

spec fn Ledger.was_opened(self, slip: Ticket) -> Bool { @entries.has(slip.code()) }

pub Ledger is Json

pub fn Ledger.new() -> Ledger {
  claim every slip: Ticket { result.best(slip) == 0 }
  claim every slip: Ticket { is_as_left(result.resume(slip), Job(slip.order())) }

  Ledger {}
}

pub fn from_text(text: Str) -> Ledger? {
  json.decode_saved<Ledger>(text) catch _ { return salvage(text) }
}

// A saved ledger whose parts are still to be read.
data Unread is Json { entries: Map<Text, RawJson> = Map(), latest: RawJson? = none }

// Each part is read by itself, so that a damaged one costs no other order its stars or its bar.
fn salvage(text: Str) -> Ledger? {
  parts = try json.try_decode<Unread>(text)
  var book = Ledger()
  for code, part in parts.entries {
    if json.try_decode<Entry>(part.text()) is some(entry) { book.entries[code] = entry }
  }

  if parts.latest is some(part) and json.try_decode<Text>(part.text()) is some(code) {
    book.latest = code
  }

  book
}

// A damaged entry counts as none, so its order starts afresh.
fn Ledger.entry(self, slip: Ticket) -> read Entry? {
  found = try @entries.get(slip.code())
  if found.is_damaged(slip) { none } else { found }
}

pub fn Ledger.best(self, slip: Ticket) -> Stars { @entry(slip)?.best else 0 }

pub fn Ledger.is_new_player(self) -> Bool {
  @entries.all((code, entry) => {
    entry.best == 0 or (ticket.from_code(code) is some(slip) and entry.is_damaged(slip))
  })
}

pub fn Ledger.latest_ticket(self) -> Ticket? { ticket.from_code(@latest) }

// The orders whose bars have been started and not finished. Opening a friend's piece starts it.
pub fn Ledger.unfinished(self) -> List<Ticket> {
  // No bar that's under way is left out.
  claim every slip: Ticket {
    result.has(slip) or @resume(slip).played.is_empty() or @resume(slip).is_finished()
  }

  // Only its link names a friend's piece, so it's not left out even with a fresh bar.
  claim every slip: Ticket {
    if slip is :friend(_) and @was_opened(slip) { result.has(slip) or @resume(slip).is_finished() }
  }

  var found = List<Ticket>()
  for code, entry in @entries {
    invariant every seen, kept in @entries {
      _rest.has(seen)
        or (ticket.from_code(seen) returns _
          and if ticket.from_code(seen) is some(slip) {
            found.has(slip) or not kept.is_listed(slip)
          })
    }

    if ticket.from_code(code) is some(slip) and entry.is_listed(slip) { found.push(slip) }
  }

  prove every slip: Ticket {
    if ticket.from_code(slip.code()) returns named { identical(named, some(slip)) }
  } by {
    ticket.code_reads_back(slip)
  }

  found
}

// The friends' pieces, finished or not, in the order that they were first saved.
pub fn Ledger.friends_pieces(self) -> List<Ticket> {
  @entries.keys().filter_map(code => ticket.from_code(code)).filter(slip => slip is :friend(_))
}

// The next customer in the book who has given no stars yet, going round to the front if need be.
pub fn Ledger.next_waiting(self, after: Ticket) -> Ticket? {
  slips = Customer.all.map(customer => Ticket.book(customer))
  start = slips.find(after) else 0
  (slips[start..] + slips[..start]).first_where(slip => slip != after and @best(slip) == 0)
}

// What a player can do to an order.
pub type Step =
  | open
  | fire(Word)
  | wipe(Stretch)
  | wipe_and_fire(Stretch, Word)
  | ask_for_hint(hint.Finding?)
  | hand_over
  | open_recipe
  | take_fresh_bar

// What Fire does with a word and any mark.
pub fn Step.firing(word: Word, mark: Stretch?) -> Step {
  if mark is some(stretch) { :wipe_and_fire(stretch, word) } else { :fire(word) }
}

fn Step.stretch(self) -> Stretch? {
  match self {
    :wipe(stretch) | :wipe_and_fire(stretch, _) => stretch
    else => none
  }
}

spec fn can_wipe(work: Job, stretch: Stretch) -> Bool {
  not work.is_finished()
    and rag.allows(work.bar, 3 - work.played.count(made => made is :wipe(_)), stretch)
}

spec fn leads_to(was: Job, step: Step, now: Job) -> Bool {
  is_kept = step is not :take_fresh_bar
  has_right_strokes = match step {
    :take_fresh_bar => now.played.is_empty()
    :fire(word) if not was.is_finished() => now.played == was.played + [Stroke.word(word)]
    :wipe(stretch) if can_wipe(was, stretch) => now.played == was.played + [Stroke.wipe(stretch)]
    :wipe_and_fire(stretch, word) if can_wipe(was, stretch) =>
      now.played == was.played + [Stroke.wipe(stretch), Stroke.word(word)]
    else => now.played == was.played
  }

  has_right_strokes
    and now.has_had_help()
      == (was.has_had_help()
        or step is :open_recipe
        or (step is :ask_for_hint(_) and not now.way.is_empty()))
    and now.is_finished()
      == (now.is_match() or step is :hand_over or (is_kept and was.is_finished()))
}

// This takes a step, and not a whole job, so a tab can't save its old bar over another's new one.
// If the step has a wipe that's refused, it returns why.
pub fn Ledger.apply(edit self, slip: Ticket, step: Step) -> ignorable Refusal? {
  claim leads_to((old self).resume(slip), step, @resume(slip))
  claim @best(slip)
    == max(old @best(slip), if @resume(slip).is_finished() { @resume(slip).stars() } else { 0 })
  claim @latest_ticket() == slip and @was_opened(slip)
  claim every other: Ticket {
    other == slip
      or (@best(other) == (old self).best(other)
        and identical(@resume(other), (old self).resume(other)))
  }

  // No saved bar loses a color, unless the player asked for a fresh one.
  claim step is :take_fresh_bar or every place: Place {
    Int(@resume(slip).bar.temper(place)) >= Int((old self).resume(slip).bar.temper(place))
  }

  // A finished bar keeps its grade, and no other earns three stars once its order has had help.
  spec was = (old self).resume(slip)
  claim if was.is_finished() and step is not :take_fresh_bar {
    @resume(slip).stars() == was.stars()
  } else {
    @resume(slip).stars() < 3 or not @resume(slip).has_had_help()
  }

  // A refusal is reported, and costs nothing.
  claim (result is not none) == (step.stretch() is some(stretch) and not can_wipe(was, stretch))
  claim result is none or is_as_left(@resume(slip), was)

  // A wipe changes only the heat of its own stretch, and no letter's highest heat.
  claim if step is :wipe(stretch) and result is none {
    every place: Place {
      (earlier, later) = (was.bar.segments[place], @resume(slip).bar.segments[place])
      later.peak == earlier.peak
        and later.heat == if stretch.first <= place <= stretch.last { 0 } else { earlier.heat }
    }
  }

  claim if step is :ask_for_hint(found)
      and hint.is_enough_to_answer(found, was)
      and hint.is_owed(was) {
    not @resume(slip).way.is_empty()
  }

  claim if step is :ask_for_hint(_) and hint.needs_no_wipe(was) and was.way.is_empty() {
    every made in @resume(slip).way { made is :word(_) }
  }

  // Once a hint has offered something, hints keep to its way, which gets shorter until the bar
  // matches.
  claim if step is :open | :ask_for_hint(_) and not was.way.is_empty() {
    @resume(slip).way == was.way
  }

  claim if hint.offer(was) is some(offered) and step == Step.firing(offered.word, offered.mark) {
    taken = if offered.mark is none { 1 } else { 2 }
    @resume(slip).is_match() or (was.way.size > taken and @resume(slip).way == was.way[taken..])
  }

  // A hint's wipe can be done by itself. After any other, hints look afresh.
  claim if step is :wipe(stretch) {
    if hint.offer(was)?.mark == stretch {
      was.way.size > 1 and @resume(slip).way == was.way[1..]
    } else {
      result is not none or @resume(slip).way.is_empty()
    }
  }

  var work = @resume(slip)
  refusal = if step.stretch() is some(stretch) { work.refusal(stretch) } else { none }
  match step {
    :open => {}
    :fire(word) => work.play(:word(word))
    :wipe(stretch) => work.play(:wipe(stretch))
    :wipe_and_fire(stretch, word) => if refusal is none {
      work.play(:wipe(stretch))
      work.play(:word(word))
    }
    :ask_for_hint(found) => hint.give(edit work, found)
    :open_recipe => work.note_help()
    :hand_over => work.hand_over()
    :take_fresh_bar => work = Job(work.order, is_helped: work.has_had_help())
  }

  @record(slip, work)
  refusal
}

fn Ledger.record(edit self, slip: Ticket, work: Job) {
  proved require identical(work.order, slip.order())

  // A finished job's stars are stored if they're the best so far, and an unfinished one earns none.
  claim if work.is_finished() {
    @best(slip) == max(old @best(slip), work.stars())
  } else {
    @best(slip) == old @best(slip)
  }

  claim every other: Ticket { other == slip or @best(other) == (old self).best(other) }

  // The next visit opens this order, and finds its job as it was left.
  claim @latest_ticket() == slip and @was_opened(slip)
  claim is_as_left(@resume(slip), work)
  claim every other: Ticket {
    other == slip or identical(@resume(other), (old self).resume(other))
  }

  // Stars are kept even under a code that names no ticket in this version of the game.
  claim every code, entry in old @entries {
    code == slip.code() or (@entries.get(code)?.best else 0) >= entry.best
  }

  prove every other: Ticket { other == slip or other.code() != slip.code() } by {
    ticket.codes_differ(other, slip)
  }

  earned = if work.is_finished() { work.stars() } else { 0 }
  @latest = slip.code()
  @entries[@latest] = Entry.of(work, max(@best(slip), earned))
}

// The job as it was left, or a fresh one.
pub fn Ledger.resume(self, slip: Ticket) -> Job {
  claim identical(result.order, slip.order())

  entry = @entry(slip) else return Job(slip.order())
  entry.job(slip.order())
}
