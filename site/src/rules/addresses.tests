const otto = Deal { traveler: :otto, seed: 18731 }

fn opened(name: Text?, digits: Text?, deal_name: Text?) -> Opening {
  Address.read(name, digits, deal_name).opens(:priya)
}

test opened {
  "milo", "1", "otto-18731"  => :outfit(Deal { traveler: :milo, seed: 1 })
  "milo", none, "otto-18731" => :outfit(otto)
  none, "5", "otto-18731"    => :outfit(otto)
  none, "5", none            => :outfit(Deal { traveler: :priya, seed: 5 })
  "milo", "1.", none         => :new_outfit(:milo)
  none, none, none           => :last_round_or_new_outfit(:priya)
  "nobody", "", "otto-"      => :last_round_or_new_outfit(:priya)
}

test "an address keeps its other parts that can be read, in the round and at the pass" {
  address = Address.read("otto", "1.", none)
  expect "{address.in_round(otto)}" == "./?playing=otto-18731&traveler=otto"
  expect "{address.at_pass()}" == "./?traveler=otto"
}

test "choosing the same traveler names their outfit, unless the address is damaged" {
  expect Address.read(none, none, none).after_choosing_again(otto) is some(named)
    and "{named}" == "./?playing=otto-18731"
  expect Address.read("otto", "1.", none).after_choosing_again(otto) is none
}

fn after_calling_otto(digits: Text?, is_before_turn: Bool) -> Text {
  "{Address.read("edna", digits, none).after_calling(otto, is_before_turn)}"
}

test after_calling_otto {
  none, true  => "./?playing=otto-18731&traveler=edna"
  none, false => "./?playing=otto-18731"
  "7", true   => "./?playing=otto-18731"
  "7.", true  => "./?playing=otto-18731"
}

test "a link keeps the page's own path" {
  expect link_to(otto, "https://gate.test/index.html")
    == "https://gate.test/index.html?traveler=otto&outfit=18731"
}
