// The rules that `Ledger.apply` is proved to keep. Each compares an order's saved job before a
// step, `was`, with the one after it, `now`.
part of ledger

spec fn can_wipe(work: Job, stretch: Stretch) -> Bool {
  not work.is_finished()
    and rag.allows(work.bar, 3 - work.played.count(made => made is :wipe(_)), stretch)
}

// A step adds just its own strokes, if the bar takes them, and only a fresh bar drops any. Help
// starts with a hint's way or the customer's words, and a bar ends at a match or a handing over.
spec fn leads_to(was: Job, step: Step, now: Job) -> Bool {
  is_kept = step is not :take_fresh_bar
  has_right_strokes = match step {
    :take_fresh_bar => now.played.is_empty()
    :fire(word) if not was.is_finished() => now.played == was.played + [Stroke.word(word)]
    :wipe(stretch) if can_wipe(was, stretch) => now.played == was.played + [Stroke.wipe(stretch)]
    :wipe_and_fire(stretch, word) if can_wipe(was, stretch) =>
      now.played == was.played + [Stroke.wipe(stretch), Stroke.word(word)]
    else => now.played == was.played
  }

  has_right_strokes
    and now.has_had_help()
      == (was.has_had_help()
        or step is :open_recipe
        or (step is :ask_for_hint(_) and not now.way.is_empty()))
    and now.is_finished()
      == (now.is_match() or step is :hand_over or (is_kept and was.is_finished()))
}

// No saved bar loses a color, unless the player asked for a fresh one.
spec fn keeps_colors(was: Job, step: Step, now: Job) -> Bool {
  step is :take_fresh_bar
    or every place: Place { Int(now.bar.temper(place)) >= Int(was.bar.temper(place)) }
}

// A finished bar keeps its grade, and no other earns three stars once its order has had help.
spec fn grades_fairly(was: Job, step: Step, now: Job) -> Bool {
  if was.is_finished() and step is not :take_fresh_bar {
    now.stars() == was.stars()
  } else {
    now.stars() < 3 or not now.has_had_help()
  }
}

// A wipe changes only the heat of its own stretch, and no letter's highest heat.
spec fn cools_only_its_stretch(was: Job, step: Step, now: Job) -> Bool {
  if step is :wipe(stretch) {
    every place: Place {
      (earlier, later) = (was.bar.segments[place], now.bar.segments[place])
      later.peak == earlier.peak
        and later.heat == if stretch.first <= place <= stretch.last { 0 } else { earlier.heat }
    }
  }
}

// A player who's owed a hint gets one, once any search that it takes has been run.
spec fn gives_owed_hint(was: Job, step: Step, now: Job) -> Bool {
  if step is :ask_for_hint(found) and hint.is_enough_to_answer(found, was) and hint.is_owed(was) {
    not now.way.is_empty()
  }
}

// A new way spends no wipe where the customer's words, or one or two others, would do.
spec fn offers_no_needless_wipe(was: Job, step: Step, now: Job) -> Bool {
  if step is :ask_for_hint(_) and hint.needs_no_wipe(was) and was.way.is_empty() {
    every made in now.way { made is :word(_) }
  }
}

// Once a hint has offered something, asking again or reopening the order keeps to its way.
spec fn keeps_offered_way(was: Job, step: Step, now: Job) -> Bool {
  if step is :open | :ask_for_hint(_) and not was.way.is_empty() { now.way == was.way }
}

// Firing what a hint offered makes the match or leaves less of the way, so hints end in a match.
spec fn hint_shortens_way(was: Job, step: Step, now: Job) -> Bool {
  if hint.offer(was) is some(offered) and step == Step.firing(offered.word, offered.mark) {
    taken = if offered.mark is none { 1 } else { 2 }
    now.is_match() or (was.way.size > taken and now.way == was.way[taken..])
  }
}

// A hint's wipe can be done by itself. After any other, hints look afresh.
spec fn wipe_shortens_or_ends_way(was: Job, step: Step, now: Job, is_refused: Bool) -> Bool {
  if step is :wipe(stretch) {
    if hint.offer(was)?.mark == stretch {
      was.way.size > 1 and now.way == was.way[1..]
    } else {
      is_refused or now.way.is_empty()
    }
  }
}
