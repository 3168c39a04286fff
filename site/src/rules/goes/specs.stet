// What the claims about a go mean. None of this runs, and the code that it checks doesn't use it.
part of goes

// No tangle is forgotten, no go that has ended comes back, and a saved round stays saved.
spec fn keeps(before: Record, after: Record) -> Bool {
  before.goes_ended <= after.goes_ended
    and if before.goes_ended == after.goes_ended { before.tangles <= after.tangles }
    and if before.bookmark is not none { after.bookmark is not none }
}

// Once the turn is over, the saved order stays. It may get further in playing out, but it never
// goes back, and one that's at the list stays there.
spec fn keeps_order(before: Record, after: Record) -> Bool {
  saved = before.bookmark else return true
  if after.goes_ended > before.goes_ended or saved.progress is :turn(_, _) { return true }
  after.bookmark is some(kept)
    and kept.answer == saved.answer
    and match (saved.progress, kept.progress) {
      (:handed_in(removed), :handed_in(further)) => removed <= further
      (:handed_in(_) | :replay, :replay) | (:replay | :list, :list) => true
      else => false
    }
}

// A round that's under way as practice never comes to earn stars, whatever happens to its record.
spec fn stays_practice(before: Go, after: Go) -> Bool {
  if before.is_practice and before.playback.round.phase != :ready {
    after.is_practice and after.playback.round.phase != :ready and after.stars() is none
  }
}

// The round is in progress, and no tab has ended it.
spec fn is_under_way(go: Go, record: Record) -> Bool {
  go.playback.round.phase.is_in_progress() and record.goes_ended == go.number
}

// Each clue was the tab's already, or is in the record, or is the replay that's on the stage.
spec fn learns_fairly(before: Clues, record: Record, go: Go) -> Bool {
  (every photo in go.clues.photos { before.photos.has(photo) or record.clues.photos.has(photo) })
    and every replay in go.clues.replays {
      before.replays.has(replay)
        or record.clues.replays.has(replay)
        or lesson(go.playback.round) == replay
    }
}

// The record gets no clues but the tab's. Until the go ends, the tab has every clue that was saved,
// so that a photo from any tab uses up the allowance of all.
spec fn shares_clues(before: Go, saved: Record, go: Go, record: Record) -> Bool {
  (record.clues == saved.clues
      or record.clues == go.clues
      or record == Record { ..Record(go.number + 1), is_turn_seen: record.is_turn_seen })
    and if is_under_way(before, saved)
        and are_true(saved.clues, before.playback.round.outfit.glimpses)
        and saved.clues.photos.size <= before.deal.traveler.photos {
          includes(go.clues, saved.clues)
        }
}

// No clue ever stands in the way of an order that fits every glimpse.
pub proof fn never_misleads(go: Go, order: [Garment]) {
  claim if is_consistent(order, go.playback.round.outfit.glimpses) {
    not go.clues.rule_out(order)
      and every row in 0..order.size { go.clues.mark(order, row) is none }
  }
}
