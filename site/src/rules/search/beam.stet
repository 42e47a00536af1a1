// The beam search, for longer ways. It may miss one, so nothing is promised of it, and
// `Job.note_way` checks whatever it finds.
part of search

// The search looks this many words ahead. After each, it follows up only the best few bars, and
// fewer still where there are many words to try on each, so that it always answers soon.
const most_turns = 10
const most_trials = 100
const most_tries_per_turn = 50_000

// Some strokes, and the bar and the wipes that they'd leave.
data Trial { strokes: List<Stroke>, bar: Bar, wipes_left: Int }

fn Trial.add(edit self, made: Stroke) {
  @strokes.push(made)
  @bar = made.made_on(@bar)
  if made is :wipe(_) { @wipes_left -= 1 }
}

fn long_way(bar: Bar, wanted: Pattern, flames: [Flame], wipes_left: Int) -> List<Stroke>? {
  var trials: List<Trial> = [Trial { strokes: [], bar, wipes_left }]
  for _ in 0..most_turns {
    trials = best_next(trials, wanted, flames)
    for trial in trials {
      if trial.bar.pattern() == wanted { return trial.strokes }
    }
  }

  none
}

data Move { trial_index: Int, flame_index: Int, wiped: Stretch?, shortfall: Int }

// The only wipe that's tried before a word is of the letters that it would otherwise overheat.
fn best_next(trials: [Trial], wanted: Pattern, flames: [Flame]) -> List<Trial> {
  var moves = List<Move>()
  for trial_index, trial in trials {
    if trial_index * flames.size >= most_tries_per_turn { break }
    for flame_index, flame in flames {
      wiped = flame.overheats(trial.bar, wanted)
      if wiped is some(stretch) and rag.refusal(trial.bar, trial.wipes_left, stretch) is not none {
        continue
      }

      shortfall = flame.shortfall(trial.bar, wanted, wiped)
      moves.push(Move { trial_index, flame_index, wiped, shortfall })
    }
  }

  moves.sort_by(move => move.shortfall)
  moves.truncate(most_trials)
  moves.map(move => {
    var trial = trials[move.trial_index]
    if move.wiped is some(stretch) { trial.add(:wipe(stretch)) }
    trial.add(:word(flames[move.flame_index].word))
    trial
  })
}
