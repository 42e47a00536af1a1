// Tickets for tests to generate. Random text is never a word, so a piece comes as numbers.
import time
import ../rules/helpers { picked_word }
import ../rules/piece { Piece }
import ../words/dictionary { Word }
import ./customers { Customer }
import ./ticket { Ticket, WalkIn }

pub type GeneratedTicket = book(Customer) | daily(time.Date) | walk_in(WalkIn) | friend(List<u16>)

pub fn GeneratedTicket.ticket(self) -> Ticket {
  match self {
    :book(customer) => :book(customer)
    :daily(date) => :daily(date)
    :walk_in(number) => :walk_in(number)
    :friend(picks) => :friend(piece_from(picks))
  }
}

// Has each picked word that leaves the bar fit to send, or is MOON if none does.
pub fn piece_from(picks: [u16]) -> Piece {
  listed = dictionary.all_words()
  var words = List<Word>()
  for pick in picks {
    words.push(picked_word(pick, listed))
    if piece.made_by(words) is none { _ = words.pop() }
  }

  if words.is_empty() {
    words.push(dictionary.find("moon") else panic("it's listed"))
  }

  piece.made_by(words) else panic("each word was tried")
}
