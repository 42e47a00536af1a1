// The page's address, and links to it, which name an order after `?order=`.
import browser
import router
import widgets/toasts
import ./shop/ticket { Ticket }

pub fn linked_ticket() -> Ticket? { ticket.from_code(try router.query("order")) }

pub fn show_in_address(slip: Ticket) { router.replace("?order={slip.code()}") }

pub fn to(slip: Ticket) -> Text {
  "{window.location.origin}{window.location.pathname}?order={slip.code()}"
}

// The notice stays until it's dismissed, since a link is often opened in a tab that's out of sight.
task report_bad_link {
  if router.query("order") is not none and linked_ticket() is none {
    toasts.show("That link names no order.", kind: :warning, duration: 0s)
  }
}
