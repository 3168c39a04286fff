import page { FakeStorage }

// Draws 0, 1, 2 and so on.
type Counting { next: Int = 0 }

Counting is Random {
  fn below(edit self, n: Int) -> Int {
    @next += 1
    (@next - 1) % n
  }

  fn bytes(edit self, n: Int) -> List<u8> { List.filled(n, u8(0)) }
}

with Storage = FakeStorage(), Random = Counting {}

test "an outfit that's dealt as new is never one that has been played" {
  expect save(Deal { traveler: :milo, seed: 0 }, Record(1))
  expect save(Deal { traveler: :milo, seed: 1 }, Record { ..Record(0), tangles: 1 })
  _ = Storage.set(:local, "outfit/milo-2", "damaged")
  expect save(Deal { traveler: :edna, seed: 3 }, Record(1))
  expect new_deal(:milo) == Deal { traveler: :milo, seed: 3 }
}
