import ./helpers { all_said, asking, said }

test "groups have members only if the tutor says so, even those that only a conclusion names" {
  expect asking("all a b", "some b c").premises() == all_said("all a b")
  expect asking("all a b", "some b c", groups_have_members: true).premises()
    == all_said("all a b, some a a, some b b, some c c")
}

test "a group keeps its first spelling" {
  expect asking("all Poets teachers, no TEACHERS कवि", "some poets कवि").respelled()
    == asking("all Poets teachers, no teachers कवि", "some Poets कवि")
}

test "spacing inside a name is ignored, and an unknown name isn't guessed at" {
  statement = Statement { form: :all_are, subject: "civil servants", predicate: "poets" }
  spellings = Question { ..asking("all a b", "all a b"), statements: [statement] }.spellings()
  expect spellings.respell(Statement { ..statement, subject: "Civil  servants" }) == statement
  expect spellings.respell(said("all poet poets")) is none
}
