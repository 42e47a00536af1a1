import ../rules/helpers { fingerprint }
import ../rules/job { Job }
import ./generated_tickets { GeneratedTicket, piece_from }

// The order is worth making, and its recipe earns three stars without finishing early.
fn expect_fair(order: Order) {
  expect not order.sample.pattern().has(:gray)
  var job = Job(order)
  for word in order.recipe {
    expect not job.is_finished()
    job.play(:word(word))
  }

  expect job.stars() == 3
}

test "every order in the book is fair, and uses all of its recipe" {
  for customer in Customer.all {
    order = Ticket.book(customer).order()
    expect order.recipe.map(word => word.text).join(" ") == customer.recipe
    expect_fair(order)
  }
}

test "a walk-in's order is fair" (number: WalkIn) { expect_fair(Ticket.walk_in(number).order()) }

test "an order doesn't end with a word that does nothing" {
  expect_fair(Ticket.walk_in(3341).order())
}

test "each day has its own fair order, which is the same for everyone" {
  order = from_code("2027-03-01")?.order() else panic("that's a date")
  expect_fair(order)
  expect from_code("2027-03-01")?.order() == order
  expect from_code("2027-03-02")?.order() != order
}

test "a ticket's code reads back" (generated: GeneratedTicket) {
  expect from_code(generated.ticket().code()) == generated.ticket()
}

test "a friend's code shows none of its words, and names nothing if it's cut short" (
  picks: List<u16>,
) {
  sent = piece_from(picks)
  code = Ticket.friend(sent).code()
  expect not sent.words.any(word => code.lower_ascii().contains(word.text))
  for size in 0..code.size { expect from_code(code.first_bytes(size)) is none }
}

expect from_code(each("", "plumber", "0", "10000", "2027-02-30")) is none

// A link and a saved bar hold only a ticket's code, so each code has to go on naming the order that
// it first did. If a test below fails, people's links and bars would meet another pattern. So undo
// the change, and leave these answers alone. A new word can safely go in words/added.
fn named_by(code: Str) -> Text {
  order = from_code(code)?.order() else return "no order"
  colors = order.sample.pattern().map(shade => "{Char(".12345"[Int(shade)])}").join("")
  "{colors} {order.recipe.map(word => word.text).join(" ")}"
}

test named_by {
  "astronomer" => "............123........... moon"
  "farmer"     => "...232.................... feed"
  "banker"     => ".................1232..... trust"
  "tailor"     => ".11..........23...142..... cotton button"
  "baker"      => "11..1.........1..1342..... butter toast"
  "clockmaker" => "..2.......111441.......... clock noon"
  "barber"     => "1.......1...11111421...... soap trim mirror"
  "gardener"   => "...241111.11133........... hedge leek onion"
  "captain"    => "...342..1........2.11..... rudder reef tide"
  "fiddler"    => "...3421.21.1.....1........ jig fiddle reel"
  "knight"     => "111341.....1111..322...... castle lance steed armor"
  "queen"      => "..1341.....1...2122222.... decree velvet purple scepter"
  "2027-01-08" => "..344......2.1...1221..... cell crust descend"
  "2027-01-09" => "1..32...1.....1114111..... terror dude pirate"
  "2028-02-29" => "1..33.....12......342..... status sulk delude"
  "0000-01-01" => "1112431....111............ gamble need fence"
  "9999-12-31" => "31......1.11..2..141...... look sass alias"
  "1"          => "...11......111431222...... porter stoop model"
  "2"          => "11422........23211.1..1... warden pear concoct drape"
  "3"          => "1...211.1....11..443...... station regress"
  "9999"       => "..11221.1...143....11..... tongue confine"
}

test "a friend's code keeps its order" {
  (code, order) = each(
    ("f-6d6f6f6e-z", "............123........... moon"),
    ("f-636173746c65206c616e6365-z", "11111......111....11...... castle lance"),
    ("f-6c616e636520636173746c65-z", "11111......1.1....11...... lance castle"),
  )
  expect named_by(code) == order and from_code(code)?.code() == code
}

test "every walk-in keeps its order" {
  set_time_limit(120s)
  (first, expected) =
    each((1, "28e35fdb293af639"), (3334, "152fa5666ab2cb3f"), (6667, "ccf4ad23300e1ea6"))
  expect fingerprint(List.filled_by(3333, i => named_by("{first + i}")).join("\n")) == expected
}

test "every day from 2027 to 2031 keeps its order" {
  set_time_limit(120s)
  first = time.Date { year: 2027, month: 1, day: 1 }
  days = first.through(time.Date { year: 2031, month: 12, day: 31 })
  expect fingerprint(days.map(day => named_by("{day}")).join("\n")) == "466d78a0ee545825"
}

test "orders are drawn from the same words of nouns.txt and verbs.txt, in the same order" {
  drawn_from = dictionary.everyday_words().map(word => word.text)
  expect (drawn_from.size, fingerprint(drawn_from.join(" "))) == (4650, "4c3c682256ee344c")
}
