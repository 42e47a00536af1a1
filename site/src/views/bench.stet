// The workbench, where words are typed and the bar is heated.
import icons { Icon }
import widgets/combobox { Combobox }
import ../paint/firing
import ../paint/forge { Scene }
import ../rules/rag { Mark }
import ../rules/steel { Place, letter_at, segment_count }
import ../shop/remarks
import ../smithy
import ../words/dictionary
import ./canvas { Canvas }
import ./parts { StrokeList }

pub view Bench() {
  live sample = smithy.work.order.sample
  live frame = smithy.replay?.frame() else firing.still(smithy.work.bar)
  live scene = Scene { sample: @sample, bar: smithy.work.bar, frame: @frame, aim: smithy.spelling }

  if smithy.records.is_new_player() { <Welcome/> }
  <Canvas id="forge" picture={:forge(@scene)} aria-label={remarks.both_bars(smithy.work)}/>
  <Advice/>
  <div class="controls"><WordForm/><Rag/></div>
  <Tools/>
}

view Welcome() {
  <p class="welcome">
    "Each word heats its own letters, and warms their neighbors. Type one that lifts the gauge's "
    "columns into the colored windows, and fire it. Steel keeps its color, so don't overshoot."
  </p>
}

view Advice() {
  <p id="advice" role="status" class.danger={smithy.refusal is not none}>{smithy.advice}</p>
}

const most_offered = 5

// Picking an offered word only fills the field, since firing can't be undone.
view WordForm() {
  live longer = if smithy.spelling.size >= 2 { dictionary.completions(smithy.spelling) } else { [] }
  live offered: List<dictionary.Word> = @longer[..min(@longer.size, most_offered)]

  <form
    class="word-form"
    on.submit={
      smithy.fire()
      Window.focus("word")
    }
  >
    <Combobox
      id="word"
      aria-label="Word"
      placeholder="Type a word"
      autofocus
      autocomplete="off"
      autocapitalize="none"
      spellcheck="false"
      maxlength="20"
      text={smithy.typed}
      options={@offered}
      no_options=""
      popup_class="completions"
      on.input={smithy.set_typed(value)}
      on.pick={smithy.set_typed(value.text)}
    >
      view row(word) { {word.text} }
    </Combobox>
    <button class="primary">"Fire"</button>
  </form>
}

view Rag() {
  <div class="rag" role="group" aria-label="Wet rag" on.keydown.escape={smithy.clear_mark()}>
    <EndPicker
      label="From"
      aria-label="Mark from"
      place={smithy.mark.from}
      on.pick={smithy.set_mark(Mark { ..smithy.mark, from: value })}
    />
    <EndPicker
      label="To"
      aria-label="Mark to"
      place={smithy.mark.to}
      on.pick={smithy.set_mark(Mark { ..smithy.mark, to: value })}
    />
    <button aria-describedby="wipes-left" on.click={smithy.wipe()}>"Wipe"</button>
    <button class="ghost icon" aria-label="Clear the mark" on.click={smithy.clear_mark()}>
      <Icon name={icons.x}/>
    </button>
    <small id="wipes-left">"{smithy.work.wipes_left().with_noun("wipe", "wipes")} left"</small>
  </div>
}

// The browser's own list takes a typed letter, and has large rows on a phone.
view EndPicker(label: Str, place: Place?, on.pick: Place?, ...select) {
  <select value={place} on.change={on.pick(value)} ...>
    <option value="">{label}</option>
    for choice in 0..segment_count { <option value="{choice}">"{letter_at(choice)}"</option> }
  </select>
}

view Tools() {
  live is_untouched = smithy.work.played.is_empty()
  live is_fresh = @is_untouched and not smithy.work.has_had_help()

  <div class="tools">
    <StrokeList id="played" aria-label="Words played" strokes={smithy.work.played}/>
    if smithy.work.help == :before_finish {
      <p id="helped" class="price">{remarks.third_star_gone}</p>
    }
    <div class="row">
      <button
        id="hint"
        class="ghost"
        disabled={smithy.work.is_finished()}
        on.click={smithy.ask_for_hint()}
      >
        "Hint"
        if not smithy.work.has_had_help() { <small>"(costs the third star)"</small> }
      </button>
      <button class="ghost" disabled={@is_fresh} on.click={smithy.take_fresh_bar()}>
        "Fresh bar"
      </button>
      <button disabled={@is_untouched} on.click={smithy.hand_over()}>"Hand it over"</button>
    </div>
  </div>
}
