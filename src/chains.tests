import ./helpers { Smalls, all_said, holds, said, worlds_of }

test "a chain of all statements runs into a no statement" {
  expect search(all_said("no c d, all b c, some a d, all a b")) == :contradictory(Contradiction {
    start: said("some a d"),
    links: all_said("all a b, all b c"),
    end: said("no c d"),
  })
}

test "an all statement isn't followed backward" {
  expect search(all_said("all a b, some_not b a")) == :possible([["b"]])
}

test "statements about everybody are true if there's nobody" {
  expect search(all_said("all a b, no a b")) == :possible([])
}

test "a circle of all statements ends" {
  expect search(all_said("all a b, all b a, some a a")) == :possible([["a", "b"]])
}

test "a world is found just when there is one" (smalls: Smalls) {
  premises = smalls.map(small => small.statement())
  match search(premises) {
    :possible(world) => expect premises.all(premise => holds(premise, world))
    :contradictory(_) => expect worlds_of(premises).is_empty()
  }
}

test "a contradiction has no detours, and takes the shortest way" {
  premises =
    all_said("some a a, all a x, all a b, all b c, all c d, all a d, all x y, some_not a d")
  expect search(premises) == :contradictory(Contradiction {
    start: said("some_not a d"),
    links: [said("all a d")],
    end: said("some_not a d"),
  })
}

test "of several contradictions, the shortest is given" {
  premises = all_said("some a b, all a c, no b c, some x y, no y x")
  expect search(premises) is :contradictory(found) and found.links.is_empty()
}
