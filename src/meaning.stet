// What statements mean. The claims in other modules are stated in these words, and no code runs
// them.
import ./names { Group }
import ./questions { Conclusion }
import ./statements { Statement, Verdict }

// An imaginary individual is known by the groups that they belong to. They're in no others.
pub type Individual = List<Group>
pub type World = List<Individual>

pub spec fn is_true(statement: Statement, world: [Individual]) -> Bool {
  subject = statement.subject
  predicate = statement.predicate
  match statement.form {
    :all_are => every one in world {
      if one.has(subject) { one.has(predicate) }
    }
    :none_are => every one in world {
      if one.has(subject) { not one.has(predicate) }
    }
    :some_are => any one in world { one.has(subject) and one.has(predicate) }
    :some_are_not => any one in world { one.has(subject) and not one.has(predicate) }
  }
}

pub spec fn are_true(premises: [Statement], world: [Individual]) -> Bool {
  every premise in premises { is_true(premise, world) }
}

pub spec fn are_contradictory(premises: [Statement]) -> Bool {
  every world: World { not are_true(premises, world) }
}

pub spec fn is_example(world: [Individual], premises: [Statement], conclusion: Statement) -> Bool {
  are_true(premises, world) and is_true(conclusion, world)
}

pub spec fn is_counterexample(
  world: [Individual],
  premises: [Statement],
  conclusion: Statement,
) -> Bool {
  are_true(premises, world) and not is_true(conclusion, world)
}

pub spec fn can_be_true(premises: [Statement], conclusion: Statement) -> Bool {
  any world: World { is_example(world, premises, conclusion) }
}

pub spec fn can_be_false(premises: [Statement], conclusion: Statement) -> Bool {
  any world: World { is_counterexample(world, premises, conclusion) }
}

pub spec fn can_both_be_false(premises: [Statement], one: Statement, other: Statement) -> Bool {
  any world: World {
    is_counterexample(world, premises, one) and not is_true(other, world)
  }
}

// If the premises are contradictory, no verdict is right.
pub spec fn is_right(verdict: Verdict, premises: [Statement], conclusion: Statement) -> Bool {
  match verdict {
    :certain => can_be_true(premises, conclusion) and not can_be_false(premises, conclusion)
    :impossible => can_be_false(premises, conclusion) and not can_be_true(premises, conclusion)
    :undecided => can_be_true(premises, conclusion) and can_be_false(premises, conclusion)
  }
}

// Like `is_right`, for a conclusion that may be a possibility.
pub spec fn is_right_for(verdict: Verdict, premises: [Statement], conclusion: Conclusion) -> Bool {
  if not conclusion.is_possibility { return is_right(verdict, premises, conclusion.statement) }
  match verdict {
    :certain => can_be_true(premises, conclusion.statement)
    :impossible => is_right(:impossible, premises, conclusion.statement)
    :undecided => false
  }
}

pub spec fn are_among(quoted: [Statement], lines: [Statement]) -> Bool {
  every line in quoted { lines.has(line) }
}
