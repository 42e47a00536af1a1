// The player's moves, and what each does to the saved bar.
part of ledger

// What a player can do to an order.
pub type Step =
  | open
  | fire(Word)
  | wipe(Stretch)
  | wipe_and_fire(Stretch, Word)
  | ask_for_hint(hint.Finding?)
  | hand_over
  | open_recipe
  | take_fresh_bar

// What Fire does with a word and any mark.
pub fn Step.firing(word: Word, mark: Stretch?) -> Step {
  if mark is some(stretch) { :wipe_and_fire(stretch, word) } else { :fire(word) }
}

fn Step.stretch(self) -> Stretch? {
  match self {
    :wipe(stretch) | :wipe_and_fire(stretch, _) => stretch
    else => none
  }
}

spec fn can_wipe(work: Job, stretch: Stretch) -> Bool {
  not work.is_finished()
    and rag.allows(work.bar, 3 - work.played.count(made => made is :wipe(_)), stretch)
}

spec fn leads_to(was: Job, step: Step, now: Job) -> Bool {
  is_kept = step is not :take_fresh_bar
  has_right_strokes = match step {
    :take_fresh_bar => now.played.is_empty()
    :fire(word) if not was.is_finished() => now.played == was.played + [Stroke.word(word)]
    :wipe(stretch) if can_wipe(was, stretch) => now.played == was.played + [Stroke.wipe(stretch)]
    :wipe_and_fire(stretch, word) if can_wipe(was, stretch) =>
      now.played == was.played + [Stroke.wipe(stretch), Stroke.word(word)]
    else => now.played == was.played
  }

  has_right_strokes
    and now.has_had_help()
      == (was.has_had_help()
        or step is :open_recipe
        or (step is :ask_for_hint(_) and not now.way.is_empty()))
    and now.is_finished()
      == (now.is_match() or step is :hand_over or (is_kept and was.is_finished()))
}

// This takes a step, and not a whole job, so a tab can't save its old bar over another's new one.
// If the step has a wipe that's refused, it returns why.
pub fn Ledger.apply(edit self, slip: Ticket, step: Step) -> ignorable Refusal? {
  claim leads_to((old self).resume(slip), step, @resume(slip))
  claim @best(slip)
    == max(old @best(slip), if @resume(slip).is_finished() { @resume(slip).stars() } else { 0 })
  claim @latest_ticket() == slip and @is_saved(slip)
  claim every other: Ticket {
    other == slip
      or (@best(other) == (old self).best(other)
        and identical(@resume(other), (old self).resume(other)))
  }

  // No saved bar loses a color, unless the player asked for a fresh one.
  claim step is :take_fresh_bar or every place: Place {
    Int(@resume(slip).bar.temper(place)) >= Int((old self).resume(slip).bar.temper(place))
  }

  // A finished bar keeps its grade, and no other earns three stars once its order has had help.
  spec was = (old self).resume(slip)
  claim if was.is_finished() and step is not :take_fresh_bar {
    @resume(slip).stars() == was.stars()
  } else {
    @resume(slip).stars() < 3 or not @resume(slip).has_had_help()
  }

  // A refusal is reported, and costs nothing.
  claim (result is not none) == (step.stretch() is some(stretch) and not can_wipe(was, stretch))
  claim result is none or is_as_left(@resume(slip), was)

  // A wipe changes only the heat of its own stretch, and no letter's highest heat.
  claim if step is :wipe(stretch) and result is none {
    every place: Place {
      (earlier, later) = (was.bar.segments[place], @resume(slip).bar.segments[place])
      later.peak == earlier.peak
        and later.heat == if stretch.first <= place <= stretch.last { 0 } else { earlier.heat }
    }
  }

  claim if step is :ask_for_hint(found)
      and hint.is_enough_to_answer(found, was)
      and hint.is_owed(was) {
    not @resume(slip).way.is_empty()
  }

  claim if step is :ask_for_hint(_) and hint.needs_no_wipe(was) and was.way.is_empty() {
    every made in @resume(slip).way { made is :word(_) }
  }

  // Once a hint has offered something, hints keep to its way, which gets shorter until the bar
  // matches.
  claim if step is :open | :ask_for_hint(_) and not was.way.is_empty() {
    @resume(slip).way == was.way
  }

  claim if hint.offer(was) is some(offered) and step == Step.firing(offered.word, offered.mark) {
    taken = if offered.mark is none { 1 } else { 2 }
    @resume(slip).is_match() or (was.way.size > taken and @resume(slip).way == was.way[taken..])
  }

  // A hint's wipe can be done by itself. After any other, hints look afresh.
  claim if step is :wipe(stretch) {
    if hint.offer(was)?.mark == stretch {
      was.way.size > 1 and @resume(slip).way == was.way[1..]
    } else {
      result is not none or @resume(slip).way.is_empty()
    }
  }

  var work = @resume(slip)
  refusal = if step.stretch() is some(stretch) { work.refusal(stretch) } else { none }
  match step {
    :open => {}
    :fire(word) => work.play(:word(word))
    :wipe(stretch) => work.play(:wipe(stretch))
    :wipe_and_fire(stretch, word) => if refusal is none {
      work.play(:wipe(stretch))
      work.play(:word(word))
    }
    :ask_for_hint(found) => hint.give(edit work, found)
    :open_recipe => work.note_help()
    :hand_over => work.hand_over()
    :take_fresh_bar => work = Job(work.order, is_helped: work.has_had_help())
  }

  @record(slip, work)
  refusal
}
