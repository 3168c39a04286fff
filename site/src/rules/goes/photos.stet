// The photos that a go takes.
part of goes

pub fn Go.photos_left(self) -> Size { @deal.traveler.photos - @clues.photos.size }

// The photo that could be taken now.
pub fn Go.photo_on_offer(self) -> Clue? {
  claim (result is not none)
    == (@playback.round.phase == :showing
      and @clues.photos.size < @deal.traveler.photos
      and every photo in @clues.photos { photo.number != @playback.round.seen.size })

  round = @playback.round
  if round.phase != :showing or @photos_left() == 0 { return none }
  photo = Clue { number: round.seen.size, glimpse: try round.close_up() }
  if @clues.photos.has(photo) { none } else { photo }
}

// A photo is of what was on the screen, so none is taken if another tab has moved on.
pub fn Go.take_photo(edit self, edit record: Record) {
  claim shares_clues(old self, old record, self, record)
  claim record == Record { ..old record, clues: record.clues }
  claim stays_practice(old self, self)

  // A new photo is of the glimpse that was on the stage, and is saved if the round is.
  spec was = old @playback.round
  claim every photo in @clues.photos {
    old @clues.photos.has(photo)
      or old record.clues.photos.has(photo)
      or (was.phase == :showing
        and was.close_up() == photo.glimpse
        and photo.number == was.seen.size
        and if is_under_way(self, record) and record.bookmark is not none {
          record.clues.photos.has(photo)
        })
  }

  claim every replay in @clues.replays {
    old @clues.replays.has(replay)
      or old record.clues.replays.has(replay)
      or lesson(@playback.round) == replay
  }

  // Unless another tab is ahead, the clock is left alone, and a photo that's allowed is taken.
  claim if is_under_way(old self, old record) and old record.bookmark == old @playback.bookmark() {
    @playback == old @playback
      and if old record.clues == old @clues
          and was.phase == :showing
          and old @clues.photos.size < @deal.traveler.photos {
            includes(@clues, old @clues)
              and any photo in @clues.photos { photo.number == was.seen.size }
          }
  }

  wanted = @photo_on_offer()
  @read_record(record)
  photo = @photo_on_offer() else return
  if wanted != photo { return }

  @clues.add_photo(photo)
  @write_clues(edit record)
}
