// A ticket names an order, in a link and in what the browser saves.
import time
import ../rules/order { Order }
import ../rules/piece { Piece }
import ../words/dictionary { Word }
import ./customers { Customer }
import ./invent
import ./piece_code

pub const walk_in_count = 9999

pub type WalkIn = Int where 1 <= it <= walk_in_count
pub type Ticket = book(Customer) | daily(time.Date) | walk_in(WalkIn) | friend(Piece)

pub fn Ticket.code(self) -> Text {
  match self {
    :book(customer) => customer.name
    :daily(date) => "{date}"
    :walk_in(number) => "{number}"
    :friend(sent) => piece_code.of(sent)
  }
}

pub fn from_code(code: Str) -> Ticket? {
  if Customer.from_name(code) is some(customer) { return :book(customer) }
  if time.Date.parse(code) is some(date) { return :daily(date) }
  if piece_code.read(code) is some(sent) { return :friend(sent) }
  :walk_in(try WalkIn.of(try code.to_int()))
}

// A code names just one ticket, so a link opens the order that it was made for.
pub proof fn code_reads_back(slip: Ticket) { claim identical(from_code(slip.code()), some(slip)) }

// So no two orders share what's saved.
pub proof fn codes_differ(one: Ticket, other: Ticket) {
  claim one == other or one.code() != other.code()

  if one is :friend(first) and other is :friend(second) { piece_code.codes_differ(first, second) }
}

// A friend's link that's cut short never opens some other order in its place.
pub proof fn cut_code_names_nothing(sent: Piece, start: Str) {
  require Ticket.friend(sent).code().starts_with(start) and start != Ticket.friend(sent).code()
  claim from_code(start) is none
}

// These are worked out by the build, so a misspelled word stops it, and isn't quietly left out.
const book_recipes: List<List<Word>> = Customer.all.map(recipe_of)

fn recipe_of(customer: Customer) -> List<Word> {
  customer.recipe.words().list().map(text => dictionary.find(text) else panic("it's a listed word"))
}

pub fn Ticket.order(self) -> Order {
  // The book's twelve orders are each tested for this. A friend may have played on past a match.
  claim self is :book(_) | :friend(_) or invent.is_worth_making(result)
  claim if self is :friend(sent) { identical(result, sent.order()) }

  match self {
    :book(customer) => Order(book_recipes[Int(customer)])
    :daily(date) => invent.order(date.day_number(), 3)
    :walk_in(number) => invent.order(-number, 2 + number % 3)
    :friend(sent) => sent.order()
  }
}

// What's written on the ticket.
pub data Wording { customer: Text, item: Text, note: Text }

const walk_in_items: List<Text> = [
  "A chisel", "A door latch", "A skate blade", "A fish hook", "A belt buckle", "A pen nib",
  "A spur",
]

pub fn Ticket.wording(self) -> Wording {
  match self {
    :book(customer) => Wording {
      customer: customer.title,
      item: customer.item,
      note: customers.note(customer),
    }
    :daily(date) => Wording {
      customer: "The guild, {date}",
      item: "The day's test piece",
      note: "Every smith in town gets this same pattern. Let's see yours.",
    }
    :walk_in(number) => Wording {
      customer: "Walk-in no. {number}",
      item: walk_in_items[number % walk_in_items.size],
      note: "I've no idea how this was made, but I'd like another just like it.",
    }
    :friend(_) => Wording {
      customer: "A fellow smith",
      item: "A friend's piece",
      note: "This one came off my own bench. Can you match it?",
    }
  }
}
