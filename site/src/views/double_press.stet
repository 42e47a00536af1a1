// A press can take its own control off the page, as one on a card of the book does. The rest of a
// double click or tap would then land on whatever was beneath, so it's dropped. Stet does that only
// for a click on another control, which leaves the bar, the pickers and the focus open to it.
import browser

// A press repeats the one before if it comes this soon after, and within this many pixels.
const longest_pause = 500ms
const farthest_slip = 40.0

data Press { target: Element, x: F64, y: F64 }

// It draws nothing, and listens ahead of every handler on the page.
pub view DoublePressFilter() {
  var recent: Press? = none
  var is_dropping = false

  action forget_soon() {
    restart if running

    await sleep(longest_pause)
    @recent = none
  }

  fn start_press(pointer: browser.PointerEvent) {
    (x, y) = (pointer.client_x, pointer.client_y)
    @is_dropping = @recent is some(first)
      and not first.target.is_connected
      and max((x - first.x).abs(), (y - first.y).abs()) < farthest_slip
    if @is_dropping {
      pointer.stop_propagation()
    } else if pointer.target_element is some(hit) {
      // A button that only changes its icon or its label is still there.
      @recent = Press { target: hit.closest("button") else hit, x, y }
    }

    forget_soon()
  }

  // A click that's made by a key has a `detail` of 0.
  fn filter(event: MouseEvent) {
    if @is_dropping and event.detail > 0 {
      event.prevent_default()
      event.stop_propagation()
    }
  }

  task listen {
    window.on_pointerdown(pointer => start_press(pointer), capture: true)
    window.on_pointerup(_ => forget_soon(), capture: true)
    window.on_mousedown(event => filter(event), capture: true)
    window.on_click(event => filter(event), capture: true)
  }
}
