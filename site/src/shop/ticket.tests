import ../rules/job { Job }

// The order is worth making, and its recipe earns three stars without finishing early.
fn expect_fair(order: Order) {
  expect not order.sample.pattern().has(:gray)
  var job = Job(order)
  for word in order.recipe {
    expect not job.is_finished()
    job.play(word)
  }

  expect job.stars() == 3
}

test "every order in the book is fair, and uses all of its recipe" {
  for customer in Customer.all {
    order = Ticket.book(customer).order()
    expect order.recipe.map(word => word.text).join(" ") == customer.recipe
    expect_fair(order)
  }
}

test "a walk-in's order is fair" (number: WalkIn) { expect_fair(Ticket.walk_in(number).order()) }

test "an order doesn't end with a word that does nothing" {
  expect_fair(Ticket.walk_in(3341).order())
}

test "each day has its own fair order, which is the same for everyone" {
  order = from_code("2027-03-01")?.order() else panic("that's a date")
  expect_fair(order)
  expect from_code("2027-03-01")?.order() == order
  expect from_code("2027-03-02")?.order() != order
}

test "a ticket's code reads back" (ticket: Ticket) { expect from_code(ticket.code()) == ticket }

expect from_code(each("", "plumber", "0", "10000", "2027-02-30")) is none
