// The page's address: how it's read, what it opens, and what it becomes as the tab is played.
import ./deals { Deal, read_seed }
import ./travelers { Traveler }

// A traveler and a seed together are a link. A tab that wasn't opened by one has its own outfit in
// `playing`. A part that can't be read is left out, and makes the address damaged.
pub type Address {
  traveler: Traveler?,
  seed: u32?,
  playing: Deal?,
  has_outfit_part: Bool,  // Even one that can't be read.
  pub readonly is_damaged: Bool,
}

// Takes the parameters `traveler`, `outfit` and `playing`.
pub fn Address.read(name: Text?, digits: Text?, deal_name: Text?) -> Address {
  traveler = Traveler.from_name(name else "")
  seed = read_seed(digits else "")
  playing = Deal.from_name(deal_name else "")
  is_damaged = (name is not none and traveler is none)
    or (digits is not none and seed is none)
    or (deal_name is not none and playing is none)
  Address { traveler, seed, playing, has_outfit_part: digits is not none, is_damaged }
}

pub type Opening =
  | outfit(Deal)
  | new_outfit(Traveler)
  | last_round_or_new_outfit(Traveler)  // The round played last, if that's still in progress.

pub fn Address.opens(self, next_in_line: Traveler) -> Opening {
  match (@traveler, @seed, @playing) {
    (some(traveler), some(seed), _) => :outfit(Deal { traveler, seed })
    (_, _, some(deal)) => :outfit(deal)
    (none, some(seed), none) => :outfit(Deal { traveler: next_in_line, seed })
    (some(traveler), none, none) => :new_outfit(traveler)
    (none, none, none) => :last_round_or_new_outfit(next_in_line)
  }
}

// A reload has to return to this tab's round, even if another tab's was played since.
pub fn Address.in_round(self, deal: Deal) -> Href { href(@traveler, @seed, deal) }

// After boarding a reload has to move on, so the address stops naming the round.
pub fn Address.at_pass(self) -> Href { href(@traveler, @seed, none) }

// The traveler at the gate has been chosen again, and stays in the same outfit. So a damaged
// address stays as it is too, for the introduction to go on saying so.
pub fn Address.after_choosing_again(self, deal: Deal) -> Href? {
  if @is_damaged { none } else { @in_round(deal) }
}

// A traveler has been called, and a reload has to find their outfit. An address that asks for just
// a traveler keeps them through its first round, for a reload at the pass.
pub fn Address.after_calling(self, deal: Deal, is_before_turn: Bool) -> Href {
  href(if is_before_turn and not @has_outfit_part { @traveler } else { none }, none, deal)
}

// The whole link to an outfit, for a page whose address up to the `?` is `page`.
pub fn link_to(deal: Deal, page: Str) -> Text {
  relative = "{href(deal.traveler, deal.seed, none)}"
  query = relative.strip_prefix("./") else panic("{relative} isn't relative")
  "{page}{query}"
}

// An address that's written is never damaged, and has no parameters but the game's.
fn href(traveler: Traveler?, seed: u32?, playing: Deal?) -> Href {
  match (traveler, seed, playing) {
    (some(named), some(number), _) => "./?traveler={named.name}&outfit={number}"
    (some(named), none, some(deal)) => "./?playing={deal.name()}&traveler={named.name}"
    (none, some(number), some(deal)) => "./?playing={deal.name()}&outfit={number}"
    (none, none, some(deal)) => "./?playing={deal.name()}"
    (some(named), none, none) => "./?traveler={named.name}"
    (none, some(number), none) => "./?outfit={number}"
    (none, none, none) => "./"
  }
}
