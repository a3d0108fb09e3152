import ./helpers { Close, Smalls, asking, asking_close, asking_with_members, pairs_by_trying }

fn pairs_in(given: Str, conclusions: Str, groups_have_members: Bool) -> List<(Int, Int)> {
  find(asking(given, conclusions, groups_have_members: groups_have_members))
}

test pairs_in {
  "some a b, some b c", "some a c, no c a", true             => [(1, 2)]
  "some a b, some b c", "all a c, no a c", true              => []
  "all a b", "some a c, some_not a c", true                  => [(1, 2)]
  "all a b", "some a c, some_not a c", false                 => []
  "all a b, some a d", "some a c, some_not a c", false       => [(1, 2)]
  "all a b", "all a c, some_not c a", true                   => []
  "all a b", "some b c, no a c", true                        => []
  "all a b, all b c", "all a c, some_not a c", true          => []
  "all a b", "maybe some a c, no a c", true                  => []
  "all a b", "some a a, no a a", false                       => [(1, 2)]
  "all a b, some_not a b", "some a c, no a c", true          => []
  "all a b", "no a c, all a c, some a c, some_not a c", true => [(1, 3), (2, 4), (3, 4)]
}

test "a pair's proof supposes that both are false" {
  [pair] = with_proofs(
    asking_with_members("all poets teachers", "some poets judges, some_not poets judges")
  ) else panic("there's one pair")
  expect pair.proof == [
    "Suppose, to the contrary, that no poets are judges and all poets are judges.",
    "Every group has members, so someone is among the poets. Call them Asha.",
    "Asha is among the poets, and all poets are judges (as supposed), so Asha is among the judges.",
    "So Asha is among both the poets and the judges, yet no poets are judges (as supposed).",
    "That can't be, so either some poets are judges or some poets are not judges.",
  ]
}

test "the pairs are those that trying every world finds" (
  smalls: Smalls,
  conclusions: [Close; 6],
  groups_have_members: Bool,
) {
  question = asking_close(smalls, conclusions, groups_have_members)
  expect with_proofs(question).map(pair => pair.conclusions) == pairs_by_trying(question)
}
