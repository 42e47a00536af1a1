// What the page asks of the whole ledger, to fill the order book and to choose an order.
part of ledger

pub fn Ledger.is_new_player(self) -> Bool {
  @entries.all((code, entry) => {
    entry.best == 0 or (ticket.from_code(code) is some(slip) and entry.is_damaged(slip))
  })
}

pub fn Ledger.latest_ticket(self) -> Ticket? { ticket.from_code(@latest) }

// A damaged entry's order starts afresh, so its bar is fresh and unfinished.
fn Entry.is_listed(self, slip: Ticket) -> Bool {
  if slip is :friend(_) {
    not @is_finished or @is_damaged(slip)
  } else {
    not @played.is_empty() and not @is_finished and not @is_damaged(slip)
  }
}

// The orders whose bars have been started and not finished. Opening a friend's piece starts it.
pub fn Ledger.unfinished(self) -> List<Ticket> {
  // No bar that's under way is left out.
  claim every slip: Ticket {
    result.has(slip) or @resume(slip).played.is_empty() or @resume(slip).is_finished()
  }

  // Only its link names a friend's piece, so it's not left out even with a fresh bar.
  claim every slip: Ticket {
    if slip is :friend(_) and @is_saved(slip) { result.has(slip) or @resume(slip).is_finished() }
  }

  var found = List<Ticket>()
  for code, entry in @entries {
    invariant every seen, kept in @entries {
      _rest.has(seen)
        or (ticket.from_code(seen) returns _
          and if ticket.from_code(seen) is some(slip) {
            found.has(slip) or not kept.is_listed(slip)
          })
    }

    if ticket.from_code(code) is some(slip) and entry.is_listed(slip) { found.push(slip) }
  }

  prove every slip: Ticket {
    if ticket.from_code(slip.code()) returns named { identical(named, some(slip)) }
  } by {
    ticket.code_reads_back(slip)
  }

  found
}

// The friends' pieces, finished or not, in the order that they were first saved.
pub fn Ledger.friends_pieces(self) -> List<Ticket> {
  @entries.keys().filter_map(code => ticket.from_code(code)).filter(slip => slip is :friend(_))
}

// The next customer in the book who has given no stars yet, going round to the front if need be.
pub fn Ledger.next_waiting(self, after: Ticket) -> Ticket? {
  slips = Customer.all.map(customer => Ticket.book(customer))
  start = slips.find(after) else 0
  (slips[start..] + slips[..start]).first_where(slip => slip != after and @best(slip) == 0)
}
