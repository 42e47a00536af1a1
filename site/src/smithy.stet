// The state of the game, and everything that the player can do to it.
import ./rules/job { Job }
import ./shop/remarks
import ./shop/ticket { Ticket }
import ./words/dictionary

pub var open_ticket = Ticket.book(:astronomer)
pub var work = Job(@open_ticket.order())
pub var typed = ""

// Why the typed text was turned down. It goes at the next key.
pub var refusal: Text? = none

pub live spelling = @typed.trim().lower_ascii()
live typed_word = dictionary.find(@spelling)

pub live advice: Text = if @refusal is some(reason) {
  reason
} else if @typed_word is some(word) {
  remarks.forecast(@work, word)
} else {
  remarks.standing(@work)
}

pub fn set_typed(text: Str) {
  @typed = text
  @refusal = none
}

pub fn fire() {
  word = @typed_word else {
    @refusal = remarks.refusal(@spelling)
    return
  }

  @work.play(word)
  set_typed("")
}

pub fn take_fresh_bar() {
  @work = Job(@work.order)
  set_typed("")
}
