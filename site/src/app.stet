// Tempering the Alphabet, a word game about heating steel.
import icons { Icon }
import widgets/toasts { ToastList }
import ./hinting
import ./rules/hint
import ./rules/search
import ./rules/steel { segment_count }
import ./smithy
import ./sound
import ./views/bench { Bench }
import ./views/double_press { DoublePressFilter }
import ./views/help { Help }
import ./views/order_book { OrderBook }
import ./views/parts
import ./views/verdict { Verdict }

with sound.Speaker = sound.WebAudio {}

// No control can get a hint except as a Finding, which has to be paid for to be read. The only
// code that makes one first shows that it's looking.
claim never uses search.find_way except [hint.look]
claim never uses hint.look except [hinting.look_for_way]

// A bar loses its words only to a press on a button that's there to take a fresh one.
claim never uses smithy.take_fresh_bar except [parts.FreshBarButton]

view Page() {
  var shows_book = false
  var shows_help = false

  <div class="smithy dark">
    <header class="masthead">
      <h1>"Tempering the Alphabet"</h1>
      <div class="row">
        <SoundButton/>
        <button class="ghost" aria-label="How to play" on.click={@shows_help = true}>
          <Icon name={icons.circle_question_mark}/><span class="wide-only">"How to play"</span>
        </button>
        <button aria-label="Order book" on.click={@shows_book = true}>
          <Icon name={icons.book_open}/><span class="wide-only">"Order book"</span>
        </button>
      </div>
    </header>
    <main>
      <OrderSlip/>
      if smithy.shows_verdict { <Verdict key={smithy.open_ticket.code()}/> } else { <Bench/> }
    </main>
    if @shows_help { <Help on.close={@shows_help = false}/> }
    if @shows_book { <OrderBook on.close={@shows_book = false}/> }
    <ToastList/>
    <DoublePressFilter/>
  </div>
}

view SoundButton() {
  <button
    class="ghost icon"
    aria-label={if sound.is_on { "Mute" } else { "Unmute" }}
    on.click={sound.toggle()}
  >
    <Icon name={if sound.is_on { icons.volume_2 } else { icons.volume_x }}/>
  </button>
}

view OrderSlip() {
  live wording = smithy.open_ticket.wording()

  <div class="slip">
    <div>
      <h2>{@wording.item}</h2>
      <p><q>{@wording.note}</q>" "<span class="customer">"— {@wording.customer}"</span></p>
    </div>
    <dl>
      <div><dt>"Words"</dt><dd>"{smithy.work.word_count()}"</dd></div>
      <div><dt>"Par"</dt><dd>"{smithy.work.order.par()}"</dd></div>
      <div><dt>"Letters off"</dt><dd>"{segment_count - smithy.work.matched_count()}"</dd></div>
    </dl>
  </div>
}
