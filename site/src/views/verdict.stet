// The end of a job, where the two bars are compared.
import browser
import widgets/toasts
import ../rules/job { Stars }
import ../rules/stroke
import ../shop/remarks
import ../shop/share
import ../smithy
import ./canvas { Canvas }
import ./parts { StarRow, StrokeList }

table headline(stars: Stars) -> Str {
  3    => "A masterwork"
  2    => "A perfect match"
  1    => "Near enough to sell"
  else => "One for the scrap bin"
}

action copy_result() {
  skip if running

  link = "{window.location.origin}{window.location.pathname}?order={smithy.open_ticket.code()}"
  if await Clipboard.write(share.message(smithy.work, link)) {
    toasts.show("Copied, with a link to this order.", kind: :success)
  } else {
    toasts.show("This browser wouldn't copy it.", kind: :error)
  }
}

pub view Verdict() {
  live work = smithy.work

  <section class="verdict">
    <header>
      <StarRow earned={@work.stars()}/>
      // The focus comes here and not to a button, so that a stray Enter doesn't skip the verdict.
      <h2 tabindex="-1" autofocus>{headline(@work.stars())}</h2>
      <p id="appraisal">{remarks.appraisal(@work)}</p>
    </header>
    <div class="cloth">
      <p>"The customer's bar"</p>
      <Canvas
        id="counter"
        picture={:counter(@work.order.sample, @work.bar)}
        aria-label={remarks.both_bars(@work)}
      />
      <p>"Your bar"</p>
      <StrokeList id="played" aria-label="Words played" strokes={@work.played}/>
      if @work.wipe_count() > 0 { <p id="tally">{remarks.tally(@work)}</p> }
    </div>
    <div class="row">
      <button on.click={smithy.take_fresh_bar()}>"Try again"</button>
      <button on.click={copy_result()}>"Copy result"</button>
      <button class="primary" on.click={smithy.open_next()}>"Next order"</button>
    </div>
    <details on.toggle={smithy.open_recipe()}>
      <summary aria-describedby="recipe-price">"How the customer's bar was made"</summary>
      // The words aren't on the page at all until they've been paid for.
      if @work.has_had_help() {
        <StrokeList id="recipe" strokes={stroke.of_words(@work.order.recipe)}/>
      }
    </details>
    <p id="recipe-price" class="price">
      if @work.has_had_help() {
        "This order has had help, so later bars on it earn two stars at most."
      } else {
        "If you look, later bars on this order earn two stars at most."
      }
    </p>
  </section>
}
