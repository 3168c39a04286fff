// What the browser keeps of each outfit. Each has a key of its own, so that tabs with different
// outfits can't undo each other's saves, and one that's damaged takes no other with it.
import json
import ./rules/deals { Deal }
import ./rules/records { Record }
import ./rules/travelers { Traveler }

const last_played_key = "last-played"

fn key(deal: Deal) -> Text { "outfit/{deal.name()}" }

// An outfit that's dealt as new is never practice.
pub fn new_deal(traveler: Traveler) -> Deal {
  loop {
    deal = Deal { traveler, seed: u32(Random.below(1_000_000)) }
    if Storage.get(:local, key(deal)) is none { return deal }
  }
}

// A record that can't be read was left by an earlier go, so the next isn't the first.
pub fn load(deal: Deal) -> Record {
  text = Storage.get(:local, key(deal)) else return Record(0)
  json.try_decode<Record>(text) else Record(1)
}

pub fn last_played() -> Deal? { Deal.from_name(try Storage.get(:local, last_played_key)) }

pub fn mark_played(deal: Deal) { _ = Storage.set(:local, last_played_key, deal.name()) }

// Returns false if the browser can't save. The go then carries on from what this tab knows.
pub fn save(deal: Deal, record: Record) -> Bool {
  Storage.set(:local, key(deal), json.encode(record))
}
