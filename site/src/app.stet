// Tempering the Alphabet, a word game about heating steel.
import ./rules/steel { segment_count }
import ./smithy
import ./views/bench { Bench }
import ./views/verdict { Verdict }

view Page() {
  <div class="smithy dark">
    <header class="masthead">
      <h1>"Tempering the Alphabet"</h1>
    </header>
    <main>
      <OrderSlip/>
      if smithy.shows_verdict { <Verdict/> } else { <Bench/> }
    </main>
  </div>
}

view OrderSlip() {
  live wording = smithy.open_ticket.wording()

  <div class="slip">
    <div>
      <h2>{@wording.item}</h2>
      <p><q>{@wording.note}</q>" "<span class="customer">"— {@wording.customer}"</span></p>
    </div>
    <dl>
      <div><dt>"Words"</dt><dd>"{smithy.work.played.size}"</dd></div>
      <div><dt>"Par"</dt><dd>"{smithy.work.order.par()}"</dd></div>
      <div><dt>"Letters off"</dt><dd>"{segment_count - smithy.work.matched_count()}"</dd></div>
    </dl>
  </div>
}
