// The state of the game, and everything that the player can do to it.
import storage
import ./paint/firing { Firing }
import ./rules/job { Job }
import ./shop/ledger { Ledger }
import ./shop/remarks
import ./shop/ticket { Ticket }
import ./words/dictionary

live saved = storage.slot("ledger", Ledger())

pub var open_ticket = @saved.value.latest_ticket() else Ticket.book(:astronomer)
pub var work = @saved.value.resume(@open_ticket)
pub var typed = ""

// Why the typed text was turned down. It goes at the next key.
pub var refusal: Text? = none

// The latest turn, for as long as it's being shown.
pub var replay: Firing? = none

pub live shows_verdict = @work.is_finished() and @replay is none
pub live spelling = @typed.trim().lower_ascii()
live typed_word = dictionary.find(@spelling)

pub live advice: Text = if @refusal is some(reason) {
  reason
} else if @typed_word is some(word) and not @work.is_finished() {
  remarks.forecast(@work, word)
} else {
  remarks.standing(@work)
}

fn save() {
  (slip, latest) = (@open_ticket, @work)
  @saved.change(book => book.record(slip, latest))
}

pub fn set_typed(text: Str) {
  @typed = text
  @refusal = none
}

pub fn fire() {
  if @work.is_finished() { return }
  word = @typed_word else {
    @refusal = remarks.refusal(@spelling)
    return
  }

  show_turn(Firing { before: @work.bar, word: word.text })
  @work.play(word)
  save()
  set_typed("")
}

// A quick typist's next word cuts this short.
action show_turn(turn: Firing) {
  restart if running

  if Window.matches_media("(prefers-reduced-motion: reduce)") { return }
  @replay = turn
  start = await Window.next_frame()
  while @replay?.is_over() == false {
    now = await Window.next_frame()
    @replay = Firing { ..turn, seconds: (now - start) / 1000.0 }
  }

  @replay = none
}

fn stop_showing_turn() {
  show_turn.stop()
  @replay = none
}

pub fn take_fresh_bar() {
  stop_showing_turn()
  @work = Job(@work.order)
  save()
  set_typed("")
}

pub fn hand_over() {
  stop_showing_turn()
  @work.hand_over()
  save()
}
