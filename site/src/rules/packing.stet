// Deals a puzzle. The same traveler and seed always give the same one.
import random { Rng }
import ./counting { count_good_orders }
import ./garments { Garment }
import ./glimpses { Spot }
import ./judge { first_tangle }
import ./outfits { Outfit }
import ./travelers { Traveler }

// More tries make the glimpses say more, and so leave fewer orders that work.
const tries_per_glimpse = 6

// `dealt_order` is what the list first opens with.
pub type Puzzle { pub readonly outfit: Outfit, pub readonly dealt_order: List<Garment> }
  claim is_permutation(@dealt_order, @outfit.hidden)
  // Nobody wins by leaving the list as it is.
  claim first_tangle(@dealt_order, @outfit.glimpses) is not none

pub fn pack(traveler: Traveler, seed: u32) -> Puzzle {
  claim every garment in result.outfit.hidden {
    any glimpse in result.outfit.glimpses { glimpse.layers.has(garment) }
  }

  // No glimpse is short of layers, or repeats another.
  spec glimpses = result.outfit.glimpses
  claim every glimpse in glimpses { glimpse.layers.size > traveler.depth >= 2 }
  claim every later in 0..glimpses.size {
    every earlier in 0..later { glimpses[earlier].layers != glimpses[later].layers }
  }

  var rng = random.stream(seed, Int(traveler))
  loop {
    outfit = dress(traveler, edit rng)
    var dealt_order = copy outfit.hidden
    rng.shuffle(edit dealt_order)
    if is_worth_playing(outfit, traveler.depth)
        and first_tangle(dealt_order, outfit.glimpses) is not none {
      return Puzzle { outfit, dealt_order }
    }
  }
}

// Every garment shows somewhere, and no glimpse is short of layers or repeats another.
fn is_worth_playing(outfit: Outfit, depth: Size) -> Bool {
  stacks = outfit.glimpses.map(glimpse => glimpse.layers)
  outfit.hidden.all(garment => is_glimpsed(garment, outfit))
    and stacks.all(stack => stack.size > depth)
    and Set.of(stacks).size == stacks.size
}

// The top garment has sleeves, so it hides everything that isn't meant to peek out.
fn dress(traveler: Traveler, edit rng: Rng) -> Outfit {
  top = rng.choice(Garment.all.filter(it => it.has_sleeves())) else panic("nothing has sleeves")
  var outfit = Outfit(top, rng.sample(Garment.all.filter(it => it != top), traveler.layers - 1))
  for spot in rng.sample(Spot.all, traveler.glimpses).sorted_by(it => Int(it)) {
    outfit = with_glimpse(outfit, spot, traveler.depth, edit rng)
  }

  outfit
}

// Tries a few glimpses at a spot, and keeps the one that tells the most.
fn with_glimpse(outfit: Outfit, spot: Spot, depth: Size, edit rng: Rng) -> Outfit {
  in_reach = outfit.hidden[1..].filter(garment => spot.can_show(garment))
  var tries = List.filled(tries_per_glimpse, outfit)
  for edit tried in tries { tried.untuck(spot, rng.sample(in_reach, depth)) }
  tries.min_by(mystery) else panic("nothing was tried")
}

// How much is still unknown: first the garments that haven't been seen, and then the open orders.
fn mystery(outfit: Outfit) -> (Int, Int) {
  unseen = outfit.hidden.count(garment => not is_glimpsed(garment, outfit))
  (unseen, count_good_orders(outfit.hidden, outfit.glimpses))
}

fn is_glimpsed(garment: Garment, outfit: Outfit) -> Bool {
  outfit.glimpses.any(glimpse => glimpse.layers.has(garment))
}
