// The state of the game, and the moves that change it.
import locale
import storage
import ./animation
import ./hinting
import ./links
import ./paint/firing { Firing }
import ./rules/hint { Finding }
import ./rules/rag { Mark, Refusal }
import ./shop/ledger { Ledger, Step }
import ./shop/remarks
import ./shop/ticket { Ticket }
import ./words/dictionary

live saved = storage.slot("ledger", Ledger(), from_text: ledger.from_text)
pub live records = @saved.value

pub var open_ticket =
  links.linked_ticket() else @records.latest_ticket() else Ticket.book(:astronomer)

// The saved job is the only copy, so every tab shows the same bar.
pub live work = @records.resume(@open_ticket)

pub var typed = ""
pub var mark = Mark {}

// The page's message when a word, a wipe or a hint is turned down. It goes at the next key or mark.
pub var complaint: Text? = none

pub live shows_verdict = @work.is_finished() and animation.replay is none
pub live spelling = @typed.trim().lower_ascii()
live typed_word = dictionary.find(@spelling)

pub live can_wipe = @mark.stretch() is some(stretch) and @work.refusal(stretch) is none

// The bar that the typed word would meet, once any mark has been wiped.
pub live ready_bar = if @mark.stretch() is some(stretch) and @can_wipe {
  @work.bar.wiped(stretch)
} else {
  @work.bar
}

pub live advice: Text = if hinting.is_looking {
  remarks.looking
} else if @complaint is some(message) {
  message
} else if @mark.stretch() is some(stretch) and not @work.is_finished() {
  remarks.on_mark(@work, stretch, @typed_word)
} else if @typed_word is some(word) and not @work.is_finished() {
  remarks.forecast(@work, word)
} else {
  remarks.standing(@work)
}

// The bar on the bench is for the order on the slip, so its stars go to the right customer.
tested claim @work.order == @open_ticket.order()

// The stars that a verdict shows are in the order book.
tested claim if @work.is_finished() { @records.best(@open_ticket) >= @work.stars() }

// Opening a friend's link counts as picking it in the book, which can then lead back to it.
task note_friends_link {
  if links.linked_ticket() is some(:friend(_)) { apply(:open) }
}

pub fn todays_ticket() -> Ticket {
  :daily(locale.local_date(Clock.now()) else panic("today has a date"))
}

pub fn any_walk_in() -> Ticket { :walk_in(1 + Random.below(ticket.walk_in_count)) }

pub fn open(slip: Ticket) {
  @open_ticket = slip
  put_on_bench(:open)
}

pub fn open_next() { open(@records.next_waiting(@open_ticket) else any_walk_in()) }

pub fn take_fresh_bar() { put_on_bench(:take_fresh_bar) }

fn put_on_bench(step: Step) {
  animation.stop()
  apply(step)
  set_typed("")
  clear_mark()
  if not @work.is_finished() { Window.focus("word") }
}

fn apply(step: Step) -> ignorable Refusal? {
  hinting.call_off()
  slip = @open_ticket
  reason = @saved.change(book => book.apply(slip, step))

  // Without this, a reload would open whichever order any tab had last worked on.
  links.show_in_address(slip)
  reason
}

pub fn set_typed(text: Str) {
  hinting.call_off()
  @typed = text
  @complaint = none
}

pub fn set_mark(ends: Mark) {
  @mark = ends
  @complaint = none
}

pub fn clear_mark() { set_mark(Mark {}) }

pub fn complain(message: Str) { @complaint = message }

// The fresh bar may have been taken in another tab.
task clear_mark_for_fresh_bar {
  run while @work.played.is_empty()

  @mark = Mark {}
}

// The saved bar has the last say on a wipe, since another tab may have changed it.
fn carry_out(step: Step) -> Bool {
  if apply(step) is some(reason) and @mark.stretch() is some(stretch) {
    complain(remarks.no_wipe(reason, stretch))
    return false
  }

  clear_mark()
  true
}

pub fn wipe() {
  stretch = @mark.stretch() else {
    complain(remarks.no_mark(@work))
    return
  }

  if not carry_out(:wipe(stretch)) { return }
  animation.stop()
  animation.show_wipe(stretch)
  Window.focus("word")
}

pub fn fire() {
  if @work.is_finished() { return }
  word = @typed_word else {
    complain(remarks.no_word(@spelling))
    return
  }

  (marked, before) = (@mark.stretch(), copy @ready_bar)
  if not carry_out(Step.firing(word, marked)) { return }
  animation.show_turn(Firing { before, word: word.text })
  if marked is some(stretch) { animation.show_wipe(stretch) }
  set_typed("")
}

pub fn hand_over() {
  animation.stop()
  apply(:hand_over)
}

pub fn open_recipe() { apply(:open_recipe) }

// Saves a way that takes no search, if there is one, and charges for it.
pub fn take_known_hint() { apply(:ask_for_hint(none)) }

// Saves the way that a search found, if there is one for this bar, and charges for it.
pub fn take_found_hint(found: Finding) { apply(:ask_for_hint(found)) }
