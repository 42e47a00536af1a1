// The workbench, where words are typed and the bar is heated.
import icons { Icon }
import widgets/combobox { Combobox }
import ../animation
import ../hinting
import ../paint/firing
import ../paint/forge { Scene }
import ../paint/layout { Area, Row }
import ../rules/rag { Mark }
import ../rules/steel { Place, letter_at, segment_count }
import ../shop/remarks
import ../smithy
import ../words/dictionary
import ./canvas { Canvas }
import ./parts { FreshBarButton, StrokeList }

pub view Bench() {
  if smithy.records.is_new_player() { <Welcome/> }
  <Forge/>
  <Advice/>
  <div class="controls"><WordForm/><Rag/></div>
  <Tools/>
}

// A pointer that's down on the forge. It's a tap until it has moved sideways.
data Press { id: Int, x: F64, earlier_mark: Mark, is_drag: Bool = false }

const least_drag = 6.0

fn row_under(pointer: PointerEvent) -> Row {
  Area { width: pointer.width, height: pointer.height }.bar_row()
}

// A stretch is marked by dragging along it, or by tapping its two ends.
view Forge() {
  var press: Press? = none
  live frame = animation.replay?.frame() else firing.still(smithy.work.bar)
  live scene = Scene {
    sample: smithy.work.order.sample,
    bar: smithy.ready_bar,
    frame: @frame,
    aim: smithy.spelling,
    mark: smithy.mark.stretch(),
    can_wipe: smithy.can_wipe,
    steam: animation.steam,
  }

  fn start_press(pointer: PointerEvent) {
    row = row_under(pointer)

    // On a Mac, Ctrl opens a menu, and the press would never be heard to end.
    if pointer.button == 0 and not pointer.ctrl and row.left <= pointer.x <= row.left + row.width {
      @press = Press { id: pointer.id, x: pointer.x, earlier_mark: smithy.mark }
    }
  }

  fn drag(pointer: PointerEvent) {
    held = @press else return
    if held.id != pointer.id or not (held.is_drag or (pointer.x - held.x).abs() >= least_drag) {
      return
    }

    row = row_under(pointer)
    smithy.set_mark(Mark { from: row.place_at(held.x), to: row.place_at(pointer.x) })
    @press = Press { ..held, is_drag: true }
  }

  fn end_press(pointer: PointerEvent) {
    if @press.take() is some(held) and not held.is_drag {
      smithy.set_mark(smithy.mark.tapped(row_under(pointer).place_at(held.x)))
    }
  }

  // The browser has taken the finger for scrolling, which mustn't leave a mark for Fire to wipe.
  fn cancel_press() {
    if @press.take() is some(held) { smithy.set_mark(held.earlier_mark) }
  }

  <Canvas
    id="forge"
    picture={:forge(@scene)}
    aria-label={remarks.both_bars(smithy.work)}
    on.pointerdown={start_press(event)}
    on.pointermove={drag(event)}
    on.pointerup={end_press(event)}
    on.pointercancel={cancel_press()}
    // A mouse leaves the focus in the word's field. A finger has lifted by now, so it can still
    // put a phone's keyboard away.
    on.mousedown={if @press is not none { event.prevent_default() }}
  />
}

view Welcome() {
  <p class="welcome">
    "Each word heats its own letters, and warms their neighbors. Type one that lifts the gauge's "
    "columns into the colored windows, and fire it. Steel keeps its color, so don't overshoot."
  </p>
}

view Advice() {
  <p
    id="advice"
    role="status"
    class.danger={smithy.complaint is not none and not hinting.is_looking}
  >
    {smithy.advice}
  </p>
}

const most_offered = 5

// Picking an offered word only fills the field, since firing can't be undone.
view WordForm() {
  live longer = if smithy.spelling.size >= 2 { dictionary.completions(smithy.spelling) } else { [] }
  live offered: List<dictionary.Word> = @longer[..min(@longer.size, most_offered)]

  <form
    class="word-form"
    on.submit={
      smithy.fire()
      Window.focus("word")
    }
  >
    <Combobox
      id="word"
      aria-label="Word"
      placeholder="Type a word"
      autofocus
      autocomplete="off"
      autocapitalize="none"
      spellcheck="false"
      maxlength="20"
      text={smithy.typed}
      options={@offered}
      no_options=""
      popup_class="completions"
      on.input={smithy.set_typed(value)}
      on.pick={smithy.set_typed(value.text)}
    >
      view row(word) { {word.text} }
    </Combobox>
    <button class="primary">"Fire"</button>
  </form>
}

view Rag() {
  <div class="rag" role="group" aria-label="Wet rag" on.keydown.escape={smithy.clear_mark()}>
    <EndPicker
      label="From"
      aria-label="Mark from"
      place={smithy.mark.from}
      on.pick={smithy.set_mark(Mark { ..smithy.mark, from: value })}
    />
    <EndPicker
      label="To"
      aria-label="Mark to"
      place={smithy.mark.to}
      on.pick={smithy.set_mark(Mark { ..smithy.mark, to: value })}
    />
    <button aria-describedby="wipes-left" on.click={smithy.wipe()}>"Wipe"</button>
    <button class="ghost icon" aria-label="Clear the mark" on.click={smithy.clear_mark()}>
      <Icon name={icons.x}/>
    </button>
    <small id="wipes-left">"{smithy.work.wipes_left().with_noun("wipe", "wipes")} left"</small>
  </div>
}

// The browser's own list takes a typed letter, and has large rows on a phone.
view EndPicker(label: Str, place: Place?, on.pick: Place?, ...select) {
  <select value={place} on.change={on.pick(value)} ...>
    // If this could be picked, a typed F or T might land on it.
    <option value="" disabled>{label}</option>
    for choice in 0..segment_count { <option value="{choice}">"{letter_at(choice)}"</option> }
  </select>
}

view Tools() {
  live is_fresh = smithy.work.played.is_empty() and not smithy.work.has_had_help()

  <div class="tools">
    <StrokeList id="played" aria-label="Words played" strokes={smithy.work.played}/>
    if smithy.work.help == :before_finish {
      <p id="helped" class="price">{remarks.third_star_gone}</p>
    }
    <div class="row">
      <button id="hint" class="ghost" disabled={smithy.work.is_finished()} on.click={hinting.ask()}>
        "Hint"
        if not smithy.work.has_had_help() { <small>"(costs the third star)"</small> }
      </button>
      <FreshBarButton label="Fresh bar" class="ghost" disabled={@is_fresh}/>
      <button on.click={smithy.hand_over()}>"Hand it over"</button>
    </div>
  </div>
}
