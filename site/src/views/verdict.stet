// The end of a job, where the two bars are compared.
import browser
import widgets/toasts
import ../links
import ../rules/job { Stars }
import ../rules/piece
import ../rules/stroke
import ../shop/remarks
import ../shop/share
import ../smithy
import ./canvas { Canvas }
import ./parts { FreshBarButton, StarRow, StrokeList }

table headline(stars: Stars) -> Str {
  3    => "A masterwork"
  2    => "A perfect match"
  1    => "Near enough to sell"
  else => "One for the scrap bin"
}

fn copy_and_say(text: Str, success: Str) {
  if await Clipboard.write(text) {
    toasts.show(success, kind: :success)
  } else {
    toasts.show("This browser wouldn't copy it.", kind: :error)
  }
}

action copy_result() {
  skip if running

  message = share.message(smithy.work, links.to(smithy.open_ticket))
  await copy_and_say(message, "Copied, with a link to this order.")
}

action send_as_order() {
  skip if running

  sent = piece.of(smithy.work) catch flaw {
    toasts.show(remarks.no_sending(flaw), kind: :warning, duration: 10s)
    return
  }

  await copy_and_say(links.to(:friend(sent)), "Copied a link that opens your bar as an order.")
}

pub view Verdict() {
  live work = smithy.work

  <section class="verdict">
    <header>
      <StarRow earned={@work.stars()}/>
      // The focus comes here and not to a button, so that a stray Enter doesn't skip the verdict.
      <h2 tabindex="-1" autofocus>{headline(@work.stars())}</h2>
      <p id="appraisal">{remarks.appraisal(@work)}</p>
    </header>
    <div class="cloth">
      <p>"The customer's bar"</p>
      <Canvas
        id="counter"
        picture={:counter(@work.order.sample, @work.bar)}
        aria-label={remarks.both_bars(@work)}
      />
      <p>"Your bar"</p>
      <StrokeList id="played" aria-label="Words played" strokes={@work.played}/>
      if @work.wipe_count() > 0 { <p id="tally">{remarks.tally(@work)}</p> }
    </div>
    <div class="row">
      <FreshBarButton label="Try again"/>
      <button on.click={copy_result()}>"Copy result"</button>
      <button on.click={send_as_order()}>"Send as an order"</button>
      <button class="primary" on.click={smithy.open_next()}>"Next order"</button>
    </div>
    <details on.toggle={smithy.open_recipe()}>
      <summary aria-describedby="recipe-price">"How the customer's bar was made"</summary>
      // The words aren't on the page at all until they've been paid for.
      if @work.has_had_help() {
        <StrokeList id="recipe" strokes={stroke.of_words(@work.order.recipe)}/>
      }
    </details>
    <p id="recipe-price" class="price">
      if @work.has_had_help() {
        "This order has had help, so later bars on it earn two stars at most."
      } else {
        "If you look, later bars on this order earn two stars at most."
      }
    </p>
  </section>
}
