// Makes a world small enough to take in at a glance.
import ./meaning { Individual, World, are_true, is_true }
import ./statements { Statement }

fn holds_in(statement: Statement, world: [Individual]) -> Bool {
  claim result == is_true(statement, world)

  Statement { form, subject, predicate } = statement
  match form {
    :all_are => not world.any(one => one.has(subject) and not one.has(predicate))
    :none_are => not world.any(one => one.has(subject) and one.has(predicate))
    :some_are => world.any(one => one.has(subject) and one.has(predicate))
    :some_are_not => world.any(one => one.has(subject) and not one.has(predicate))
  }
}

fn all_hold_in(premises: [Statement], world: [Individual]) -> Bool {
  claim result == are_true(premises, world)

  premises.all(premise => holds_in(premise, world))
}

// Returns the world without one individual, if the premises can spare them or another can play
// their part too.
fn without(premises: [Statement], world: World, at: Size) -> World? {
  require at < world.size
  claim if result is some(rest) { are_true(premises, rest) and rest.size == world.size - 1 }

  var rest = copy world
  leaver = rest.remove(at)
  if all_hold_in(premises, rest) { return rest }
  for other in 0..at {
    size_before = rest[other].size
    for group in leaver { rest[other].push_unique(group) }
    if all_hold_in(premises, rest) { return rest }
    rest[other].truncate(size_before)
  }

  none
}

pub fn shrink(premises: [Statement], take world: World) -> World {
  proved require are_true(premises, world)
  claim are_true(premises, result) and result.size <= world.size

  var small = world
  for at in reverse 0..small.size {
    if without(premises, small, at) is some(smaller) { small = smaller }
  }

  small
}
