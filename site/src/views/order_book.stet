// The order book, where the player picks a job.
import icons { Icon }
import ../shop/customers { Customer }
import ../shop/ticket { Ticket }
import ../smithy
import ./canvas { Canvas }
import ./parts { Popup, StarRow }

pub view OrderBook(on.close) {
  var today = smithy.todays_ticket()
  live earned = Customer.all.sum(customer => Int(smithy.records.best(:book(customer))))

  // Only a customer's order has a card, so this is the only way back to any other's bar.
  live unfinished = smithy.records.unfinished().filter(slip => slip is not :book(_))
  live pieces = smithy.records.friends_pieces()

  fn pick(slip: Ticket) {
    on.close()
    smithy.open(slip)
  }

  <Popup title="Order book" class="order-book" on.close={on.close()}>
    <div class="row">
      <p id="total">"{@earned} of {3 * Customer.all.size} stars"</p>
      <button id="daily" class="end" on.click={pick(@today)}>
        <Icon name={icons.calendar}/>"Today's order"<StarRow earned={smithy.records.best(@today)}/>
      </button>
      <button on.click={pick(smithy.any_walk_in())}>
        <Icon name={icons.dices}/>"Serve a walk-in"
      </button>
    </div>
    <ol class="orders">
      for customer in Customer.all {
        <li><OrderCard slip={:book(customer)} on.pick={pick(:book(customer))}/></li>
      }
    </ol>
    if not @unfinished.is_empty() {
      <div id="unfinished" class="row">
        <p>"Unfinished bars"</p>
        for slip in @unfinished key slip.code() {
          // Every friend's piece has the same slip, and two can even have the same pattern.
          if @pieces.find(slip) is some(at) {
            <button class="piece" on.click={pick(slip)}>
              "{slip.wording().item} no. {at + 1}"
              <Canvas picture={:swatch(slip.order().sample)} aria-hidden="true"/>
            </button>
          } else {
            <button on.click={pick(slip)}>{slip.wording().customer}</button>
          }
        }
      </div>
    }
  </Popup>
}

view OrderCard(slip: Ticket, on.pick) {
  live order = slip.order()
  live wording = slip.wording()

  <button
    class="plain order"
    aria-current={if slip == smithy.open_ticket { "true" }}
    on.click={on.pick()}
  >
    <strong>{@wording.item}</strong>
    <StarRow earned={smithy.records.best(slip)}/>
    <Canvas picture={:swatch(@order.sample)} aria-hidden="true"/>
    <small>{@wording.customer}</small>
    <small>"Par {@order.par()}"</small>
  </button>
}
