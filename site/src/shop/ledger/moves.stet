// The player's moves, and what each does to the saved bar.
part of ledger

// What a player can do to an order.
pub type Step =
  | open
  | fire(Word)
  | wipe(Stretch)
  | wipe_and_fire(Stretch, Word)
  | ask_for_hint(hint.Finding?)
  | hand_over
  | open_recipe
  | take_fresh_bar

// What Fire does with a word and any mark.
pub fn Step.firing(word: Word, mark: Stretch?) -> Step {
  if mark is some(stretch) { :wipe_and_fire(stretch, word) } else { :fire(word) }
}

fn Step.stretch(self) -> Stretch? {
  match self {
    :wipe(stretch) | :wipe_and_fire(stretch, _) => stretch
    else => none
  }
}

// This takes a step, and not a whole job, so a tab can't save its old bar over another's new one.
// If the step has a wipe that's refused, it returns why.
pub fn Ledger.apply(edit self, slip: Ticket, step: Step) -> ignorable Refusal? {
  spec was = (old self).resume(slip)

  // This order becomes the latest, and no other's bar or stars change.
  claim @latest_ticket() == slip and @is_saved(slip)
  claim every other: Ticket {
    other == slip
      or (@best(other) == (old self).best(other)
        and identical(@resume(other), (old self).resume(other)))
  }

  // The book keeps the best stars of any finished bar.
  claim @best(slip)
    == max(old @best(slip), if @resume(slip).is_finished() { @resume(slip).stars() } else { 0 })

  // A refusal is reported, and costs nothing.
  claim (result is not none) == (step.stretch() is some(stretch) and not can_wipe(was, stretch))
  claim result is none or is_as_left(@resume(slip), was)

  // The saved bar keeps each of the rules in promises.stet.
  claim leads_to(was, step, @resume(slip))
  claim keeps_colors(was, step, @resume(slip))
  claim grades_fairly(was, step, @resume(slip))
  claim result is not none or cools_only_its_stretch(was, step, @resume(slip))
  claim gives_owed_hint(was, step, @resume(slip))
  claim offers_no_needless_wipe(was, step, @resume(slip))
  claim keeps_offered_way(was, step, @resume(slip))
  claim hint_shortens_way(was, step, @resume(slip))
  claim wipe_shortens_or_ends_way(was, step, @resume(slip), result is not none)

  var work = @resume(slip)
  refusal = if step.stretch() is some(stretch) { work.refusal(stretch) } else { none }
  match step {
    :open => {}
    :fire(word) => work.play(:word(word))
    :wipe(stretch) => work.play(:wipe(stretch))
    :wipe_and_fire(stretch, word) => if refusal is none {
      work.play(:wipe(stretch))
      work.play(:word(word))
    }
    :ask_for_hint(found) => hint.give(edit work, found)
    :open_recipe => work.note_help()
    :hand_over => work.hand_over()
    :take_fresh_bar => work = Job(work.order, is_helped: work.has_had_help())
  }

  @record(slip, work)
  refusal
}
