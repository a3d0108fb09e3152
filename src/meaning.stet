// What statements mean. The claims in other modules are stated in these words, and no code runs them.
import ./statements { Group, Statement }

// An imaginary individual is known by the groups that they belong to. They're in no others.
pub type Individual = List<Group>
pub type World = List<Individual>

pub spec fn is_true(statement: Statement, world: [Individual]) -> Bool {
  subject = statement.subject
  predicate = statement.predicate
  match statement.form {
    :all_are => every one in world { if one.has(subject) { one.has(predicate) } }
    :none_are => every one in world { if one.has(subject) { not one.has(predicate) } }
    :some_are => any one in world { one.has(subject) and one.has(predicate) }
    :some_are_not => any one in world { one.has(subject) and not one.has(predicate) }
  }
}

pub spec fn are_true(premises: [Statement], world: [Individual]) -> Bool {
  every premise in premises { is_true(premise, world) }
}

pub spec fn are_contradictory(premises: [Statement]) -> Bool {
  every world: World { not are_true(premises, world) }
}
