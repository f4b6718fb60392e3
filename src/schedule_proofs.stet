// Lemmas for the proof that quiet times stay quiet.
part of schedule

proof fn turns_are_in_order(cues: [Cue], first: Int, later: Int, slot: Int) {
  require slot > 0 and 0 <= first <= later <= cues.size
  require every at in 0..cues.size { has_room(cues, at, slot) }
  decreases later
  claim free_before(cues, first, slot) <= free_before(cues, later, slot)

  if first < later { turns_are_in_order(cues, first, later - 1, slot) }
}

proof fn is_inside_or_waits(cues: [Cue], trial: Int, later: Int, slot: Int) {
  require slot > 0 and 0 <= trial <= later < cues.size and cues[trial].details.size > 0
  require every at in 0..cues.size { has_room(cues, at, slot) }
  decreases later
  claim leader(cues, later, slot) == trial
    or details_time(cues[trial], slot) <= free_before(cues, later, slot)

  if trial < later { is_inside_or_waits(cues, trial, later - 1, slot) }
}

proof fn one_cue_keeps_quiet(cues: [Cue], trial: Int, other: Int, slot: Int) {
  require slot > 0
    and 0 <= trial < cues.size
    and 0 <= other < cues.size
    and cues[trial].details.size > 0
  require every at in 0..cues.size { has_room(cues, at, slot) }
  claim every sent in sent_with(cues, other, slot) { keeps_quiet(sent, cues[trial], cues, slot) }

  if other < trial {
    turns_are_in_order(cues, other + 1, trial, slot)
  } else {
    is_inside_or_waits(cues, trial, other, slot)
  }
}

proof fn all_cues_keep_quiet(cues: [Cue], trial: Int, end: Int, slot: Int) {
  require slot > 0
    and 0 <= trial < cues.size
    and 0 <= end <= cues.size
    and cues[trial].details.size > 0
  require every at in 0..cues.size { has_room(cues, at, slot) }
  decreases end
  claim every sent in sent_before(cues, end, slot) { keeps_quiet(sent, cues[trial], cues, slot) }

  if end > 0 {
    all_cues_keep_quiet(cues, trial, end - 1, slot)
    one_cue_keeps_quiet(cues, trial, end - 1, slot)
    prove sent_before(cues, end, slot)
      == sent_before(cues, end - 1, slot) + sent_with(cues, end - 1, slot)
  }
}
