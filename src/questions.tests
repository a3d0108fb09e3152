import ./helpers { all_said, asking }

test "groups have members only if the tutor says so, even those that only a conclusion names" {
  expect asking("all a b", "some b c").premises() == all_said("all a b")
  expect asking("all a b", "some b c", groups_have_members: true).premises()
    == all_said("all a b, some a a, some b b, some c c")
}
