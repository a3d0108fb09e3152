import ./helpers { all_said, asking, said }

fn read(steps: Steps) -> List<Inference> {
  Answer { verdict: :certain, steps }.inferences(asking("all a b, all b c, all c d", "all a d"))
}

test "a step cites statements and earlier steps, in any order and spelling" {
  steps: Steps = [
    Step { from: [2, 1, 2], statement: said("all A C") },
    Step { from: [4, 3], statement: said("all a d") },
  ]
  expect read(steps) == [
    Inference { from: all_said("all a b, all b c"), to: said("all a c") },
    Inference { from: all_said("all c d, all a c"), to: said("all a d") },
  ]
}

test "a step can't cite itself or a line that isn't there" {
  number = each(Int.min_value(), 0, 4, 5)
  expect read([Step { from: [number], statement: said("all a c") }]) fails Unreadable.unknown_line(
    1
  )
}

test "a step can't name a group that the question doesn't" {
  expect read([Step { from: [1], statement: said("all a z") }]) fails Unreadable.unknown_group(1)
}
