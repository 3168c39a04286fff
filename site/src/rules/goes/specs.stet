// What the claims about a go mean. None of this runs, and the code that it checks doesn't use it.
// Where a step is judged, `before` and `saved` are the go and the record that it started from.
part of goes

// The round is in progress, and no tab has ended it.
spec fn is_under_way(go: Go, record: Record) -> Bool {
  go.playback.round.phase.is_in_progress() and record.goes_ended == go.number
}

// Tangles and stars

// No tangle is forgotten, no go that has ended comes back, and a saved round stays saved.
spec fn keeps(before: Record, after: Record) -> Bool {
  before.goes_ended <= after.goes_ended
    and if before.goes_ended == after.goes_ended { before.tangles <= after.tangles }
    and if before.bookmark is not none { after.bookmark is not none }
}

// Each wrong order that's handed in is one tangle more, for every tab, and nothing else is.
spec fn counts_a_wrong_order(
  before: Go,
  saved: Record,
  command: Command,
  go: Go,
  record: Record,
) -> Bool {
  if not is_under_way(before, saved) { return true }
  was = before.playback.round
  is_wrong = was.phase == :arranging
    and command == :undress
    and not go.clues.rule_out(was.answer)
    and not is_consistent(was.answer, was.seen)
  is_under_way(go, record)
    and go.is_practice == before.is_practice
    and go.tangles == max(before.tangles, saved.tangles) + if is_wrong { 1 } else { 0 }
    and if is_wrong { record.tangles == go.tangles } else { record.tangles <= go.tangles }
}

// A round that's under way as practice never comes to earn stars, whatever happens to its record.
spec fn stays_practice(before: Go, after: Go) -> Bool {
  if before.is_practice and before.playback.round.phase != :ready {
    after.is_practice and after.playback.round.phase != :ready and after.stars() is none
  }
}

// The saved order

// Once the turn is over, the saved order stays. It may get further in playing out, but it never
// goes back, and one that's at the list stays there.
spec fn keeps_order(before: Record, after: Record) -> Bool {
  saved = before.bookmark else return true
  if after.goes_ended > before.goes_ended or saved.progress is :turn(_, _) { return true }
  after.bookmark is some(kept)
    and kept.answer == saved.answer
    and match (saved.progress, kept.progress) {
      (:handed_in(removed), :handed_in(further)) => removed <= further
      (:handed_in(_) | :replay, :replay) | (:replay | :list, :list) => true
      else => false
    }
}

// Only a move or a hand-in replaces the saved order. Each does, except that a move gives way to an
// order that has yet to play out.
spec fn saves_the_newest_order(
  before: Go,
  saved: Record,
  command: Command,
  go: Go,
  record: Record,
) -> Bool {
  was = before.playback.round
  if was.phase != :arranging or go.playback.round == was { return keeps_order(saved, record) }
  if not is_under_way(before, saved) { return true }
  is_waiting = saved.bookmark is some(bookmark) and bookmark.progress is :handed_in(_)
  record.bookmark
    == if is_waiting and command != :undress { saved.bookmark } else { go.playback.bookmark() }
}

// Skipping the turn

// Practice can skip a turn that has been seen, and is then saved at the list as it was dealt.
spec fn skips_just_a_seen_turn(
  before: Go,
  saved: Record,
  command: Command,
  go: Go,
  record: Record,
) -> Bool {
  was = before.playback.round
  if command != :skip_turn or was.phase != :ready or saved.bookmark is not none { return true }
  if saved.goes_ended > 0 and saved.is_turn_seen {
    go.playback.round.phase == :arranging
      and go.playback.round.answer == was.answer
      and go.clues == Clues {}
      and is_under_way(go, record)
      and record.bookmark == go.playback.bookmark()
  } else {
    go.playback == before.playback and record == saved
  }
}

// No command gets a first go past its turn, or a player past glimpses that they've never seen,
// unless it's to follow a tab that's there already.
spec fn leaves_the_turn_fairly(before: Go, saved: Record, go: Go, record: Record) -> Bool {
  was = before.playback.round
  if was.phase.is_watching() and not go.playback.round.phase.is_watching() {
    (saved.bookmark is some(bookmark) and bookmark.progress is not :turn(_, _))
      or (was.phase == :ready and go.is_practice and record.goes_ended > 0 and record.is_turn_seen)
  }
}

// Clues

// Each clue was the tab's already, or is in the record, or is the replay that's on the stage.
spec fn learns_fairly(before: Clues, record: Record, go: Go) -> Bool {
  (every photo in go.clues.photos { before.photos.has(photo) or record.clues.photos.has(photo) })
    and every replay in go.clues.replays {
      before.replays.has(replay)
        or record.clues.replays.has(replay)
        or lesson(go.playback.round) == replay
    }
}

// The record gets no clues but the tab's. Until the go ends, the tab has every clue that was saved,
// so that a photo from any tab uses up the allowance of all.
spec fn shares_clues(before: Go, saved: Record, go: Go, record: Record) -> Bool {
  (record.clues == saved.clues
      or record.clues == go.clues
      or record == Record { ..Record(go.number + 1), is_turn_seen: record.is_turn_seen })
    and if is_under_way(before, saved)
        and are_true(saved.clues, before.playback.round.outfit.glimpses)
        and saved.clues.photos.size <= before.deal.traveler.photos {
          includes(go.clues, saved.clues)
        }
}

// An order is handed in just when it breaks no clue, whichever tab found the clue.
spec fn refuses_just_a_marked_order(before: Go, command: Command, go: Go) -> Bool {
  was = before.playback.round
  if was.phase == :arranging {
    (go.playback.round.phase != :arranging)
      == (command == :undress and not breaks_a_clue(was.answer, go.clues))
  }
}

// No clue ever stands in the way of an order that fits every glimpse.
pub proof fn never_misleads(go: Go, order: [Garment]) {
  claim if is_consistent(order, go.playback.round.outfit.glimpses) {
    not go.clues.rule_out(order)
      and every row in 0..order.size { go.clues.mark(order, row) is none }
  }
}
