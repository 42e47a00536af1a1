// Plays out a word or a wipe, in pictures and sound. The move has been saved by then, so stopping
// one of these loses nothing.
import ./paint/cloth { Steam, seconds_of_steam }
import ./paint/firing { Firing }
import ./rules/steel { Stretch }
import ./sound

// The latest turn, for as long as it's being shown.
pub var replay: Firing? = none

// The steam of the latest wipe, until it clears.
pub var steam: Steam? = none

// A quick typist's next word cuts this short.
pub action show_turn(turn: Firing) {
  restart if running

  sound.ring_word(turn.word)
  @replay = none
  if wants_less_motion() { return }
  @replay = turn
  start = await Window.next_frame()
  while @replay?.is_over() == false {
    now = await Window.next_frame()
    @replay = Firing { ..turn, seconds: (now - start) / 1000.0 }
  }

  @replay = none
}

pub action show_wipe(stretch: Stretch) {
  restart if running

  sound.hiss()
  @steam = none
  if wants_less_motion() { return }
  start = await Window.next_frame()
  var age = 0.0
  while age < 1.0 {
    @steam = Steam { stretch, age }
    now = await Window.next_frame()
    age = (now - start) / 1000.0 / seconds_of_steam
  }

  @steam = none
}

fn wants_less_motion() -> Bool { Window.matches_media("(prefers-reduced-motion: reduce)") }

pub fn stop() {
  show_turn.stop()
  show_wipe.stop()
  sound.hush()
  @replay = none
  @steam = none
}
