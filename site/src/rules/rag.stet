// When the wet rag may be used.
import ./steel { Bar, Place, Stretch }

pub const wipes_per_bar = 3
pub const longest_wipe = 5

pub type Refusal = finished | none_left | too_long | cold

// A wipe takes one of those that are left, covers at most five letters, and has some heat to cool.
pub spec fn allows(bar: Bar, wipes_left: Int, stretch: Stretch) -> Bool {
  wipes_left > 0 and stretch.last - stretch.first < 5 and any place: Place {
    stretch.first <= place <= stretch.last and bar.segments[place].heat > 0
  }
}

// Why an unfinished bar can't take this wipe, or none if it can.
pub fn refusal(bar: Bar, wipes_left: Int, stretch: Stretch) -> Refusal? {
  claim (result is none) == allows(bar, wipes_left, stretch)

  if wipes_left <= 0 { return :none_left }
  if stretch.length() > longest_wipe { return :too_long }
  for place in stretch.first..=stretch.last {
    if bar.segments[place].heat > 0 { return none }
  }

  :cold
}

// The ends that the player has picked, in either order. One alone marks a single letter.
pub data Mark { from: Place? = none, to: Place? = none }

pub fn Mark.stretch(self) -> Stretch? {
  Stretch.between(try (@from else @to), try (@to else @from))
}

// A tap picks the second end if that's missing, and otherwise starts a new mark.
pub fn Mark.tapped(self, place: Place) -> Mark {
  if @from is not none and @to is none { Mark { ..self, to: place } } else { Mark { from: place } }
}
