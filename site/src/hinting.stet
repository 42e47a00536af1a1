// What happens when Hint is pressed, from the press to the word in the field.
import worker
import ./rules/hint
import ./rules/rag { Mark }
import ./shop/remarks
import ./smithy

pub live is_looking = look_for_way.running

pub fn ask() {
  if @is_looking { return }

  // Hint first asks with no search, which is enough on a saved way or along the customer's words.
  // Like any move, that also brings in another tab's save, so a search starts from the newest bar.
  smithy.take_known_hint()
  if hint.needs_search(smithy.work) { look_for_way() } else { show_hint() }
}

// The page stays usable meanwhile, and nothing is charged until the search is over.
action look_for_way() {
  skip if running

  asked = copy smithy.work

  // The notice is on the screen before any answer.
  _ = await Window.next_frame()

  // A worker can't be loaded offline. The page then has to stand still, so whatever was pressed
  // meanwhile gets a frame to be heard in, while the hint isn't there to be fired.
  found = (await worker.run(() => hint.look(asked))) else hint.look(asked)
  _ = await Window.next_frame()

  // Hint now asks again, with what was found. That comes to nothing if another tab has changed the
  // bar since.
  smithy.take_found_hint(found)
  if found.is_for(smithy.work) and not smithy.work.is_finished() { show_hint() }
}

// A move calls the search off, and so does typing, or the hint could take the place of the player's
// own word just as they fired it.
pub fn call_off() { look_for_way.stop() }

// The hint goes in the field and the mark, so the player sees what it would do before firing it.
fn show_hint() {
  offered = hint.offer(smithy.work) else {
    smithy.complain(remarks.no_hint(smithy.work))
    return
  }

  smithy.set_typed(offered.word.text)
  smithy.set_mark(Mark { from: offered.mark?.first, to: offered.mark?.last })
  Window.focus("word")
}
