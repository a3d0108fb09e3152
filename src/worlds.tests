import ./helpers { all_said }

test "one individual plays several parts" {
  expect shrink(all_said("some a b, some b c"), [["a", "b"], ["b", "c"]]) == [["a", "b", "c"]]
}

test "individuals whom the statements keep apart stay apart" {
  premises = all_said("some a b, some b c, some_not b d, some c d, no a c")
  expect shrink(premises, [["a", "b"], ["b", "c"], ["b"], ["c", "d"]])
    == [["a", "b"], ["b", "c", "d"]]
}

test "an individual whom nothing needs is dropped" {
  expect shrink(all_said("some_not a b"), [["a"], ["a", "b"]]) == [["a"]]
}
