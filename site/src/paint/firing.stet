// The animation of a turn, in which the torch visits each letter and then the bar cools. It only
// replays what the rules have already decided, so cutting it short changes nothing.
import math { pi }
import ../rules/steel { Bar, Segment }
import ./color { mix }
import ./metal

pub const seconds_per_letter = 0.26
const seconds_to_cool = 0.9

// The torch spends this share of each letter's time on getting there.
pub const travel_share = 0.35
const parking_place = 12.5

// `lift` and `flame` go from 0 for a parked torch to 1 for one at work.
pub data Torch { place: F64 = parking_place, lift: F64 = 0.0, flame: F64 = 0.0, seconds: F64 = 0.0 }

// One moment. `bar` has had only whole doses, and `segments` and `depths` ease on from there.
pub data Frame { bar: Bar, segments: List<Segment>, depths: List<F64>, torch: Torch }

pub fn still(bar: Bar) -> Frame { between(bar, bar, 0.0, Torch {}) }

pub data Firing { before: Bar, word: Text, seconds: F64 = 0.0 }

fn Firing.burn_seconds(self) -> F64 { F64(@word.size) * seconds_per_letter }

pub fn Firing.is_over(self) -> Bool { @seconds >= @burn_seconds() + seconds_to_cool }

pub fn Firing.frame(self) -> Frame {
  beats = @seconds / seconds_per_letter
  done = beats.floor().to_int_clamped(0, @word.size)
  if done < @word.size { @burning(done, beats - F64(done)) } else { @cooling() }
}

// Where the torch is once it has visited this many letters.
fn Firing.place_after(self, done: Int) -> F64 {
  if done == 0 { parking_place } else { F64(@word[done - 1] - 'a') }
}

fn Firing.burning(self, done: Int, share: F64) -> Frame {
  travel = ease(share / travel_share)
  burn = max(share - travel_share, 0.0) / (1.0 - travel_share)
  torch = Torch {
    place: mix(@place_after(done), @place_after(done + 1), travel),
    lift: if done == 0 { travel } else { 1.0 },
    flame: min(2.0 * (burn * pi).sin(), 1.0),
    seconds: @seconds,
  }

  between(
    @before.heated(@word.first_bytes(done)),
    @before.heated(@word.first_bytes(done + 1)),
    burn,
    torch,
  )
}

fn Firing.cooling(self) -> Frame {
  share = ease((@seconds - @burn_seconds()) / seconds_to_cool)
  torch = Torch { place: mix(@place_after(@word.size), parking_place, share), lift: 1.0 - share }
  between(@before.heated(@word), @before.after(@word), share, torch)
}

fn between(from: Bar, to: Bar, share: F64, torch: Torch) -> Frame {
  (from_depths, to_depths) = (metal.depths(from), metal.depths(to))
  var frame = Frame { bar: from, segments: [], depths: [], torch }
  for place, start in from.segments {
    end = to.segments[place]
    frame.segments.push(Segment {
      heat: mix_heat(start.heat, end.heat, share),
      peak: mix_heat(start.peak, end.peak, share),
    })

    frame.depths.push(mix(from_depths[place], to_depths[place], share))
  }

  frame
}

fn mix_heat(from: Int, to: Int, share: F64) -> Int {
  mix(F64(from), F64(to), share).round().to_int_clamped(min(from, to), max(from, to))
}

fn ease(share: F64) -> F64 { (1.0 - (share.clamp(0.0, 1.0) * pi).cos()) / 2.0 }
