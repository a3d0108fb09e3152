// Marks a conclusion, by looking for one world where it's true and another where it's false.
import ./chains { Contradiction, Outcome }
import ./meaning {
  World, are_among, are_contradictory, are_true, can_be_false, can_be_true, can_both_be_false,
  is_counterexample, is_example, is_right, is_right_for, is_true,
}
import ./questions { Conclusion }
import ./statements { Statement, Verdict }
import ./worlds

// A certain conclusion is proved by the contradiction that its denial leads to, and an impossible
// one by the contradiction that it leads to itself.
pub type Marking =
  | certain(proof: Contradiction)
  | impossible(proof: Contradiction, counterexample: World)
  | undecided(example: World, counterexample: World)

pub fn Marking.verdict(self) -> Verdict {
  match self {
    :certain(_) => :certain
    :impossible(_, _) => :impossible
    :undecided(_, _) => :undecided
  }
}

fn suppose(premises: [Statement], supposed: Statement) -> Outcome {
  claim match result {
    :possible(world) => is_example(world, premises, supposed)
    :contradictory(found) =>
      chains.is_valid(found, premises + [supposed]) and not can_be_true(premises, supposed)
  }

  chains.search(premises + [supposed])
}

// Whether the conclusion is true in every world where the premises are.
pub fn follows(premises: [Statement], conclusion: Statement) -> Bool {
  claim result == not can_be_false(premises, conclusion)

  suppose(premises, conclusion.denial()) is :contradictory(_)
}

// Whether one of the two is true in every world where the premises are.
pub fn either_follows(premises: [Statement], one: Statement, other: Statement) -> Bool {
  claim result == not can_both_be_false(premises, one, other)

  chains.search(premises + [one.denial(), other.denial()]) is :contradictory(_)
}

// Returns none if the premises contradict each other.
pub fn verdict(premises: [Statement], conclusion: Statement) -> Verdict? {
  claim if result is some(found) {
    is_right(found, premises, conclusion)
  } else {
    are_contradictory(premises)
  }

  match (follows(premises, conclusion), follows(premises, conclusion.denial())) {
    (true, false) => :certain
    (false, true) => :impossible
    (false, false) => :undecided
    (true, true) => none
  }
}

// Like `verdict`, for a conclusion that may be a possibility.
pub fn verdict_for(premises: [Statement], conclusion: Conclusion) -> Verdict? {
  claim if result is some(found) {
    is_right_for(found, premises, conclusion)
  } else {
    are_contradictory(premises)
  }

  plain = try verdict(premises, conclusion.statement)
  if conclusion.is_possibility and plain == :undecided { :certain } else { plain }
}

// Returns a small world in which the premises are all true, if there is one.
pub fn find_world(premises: [Statement]) -> World? {
  claim if result is some(world) { are_true(premises, world) } else { are_contradictory(premises) }

  :possible(world) = chains.search(premises) else return none
  worlds.shrink(premises, world)
}

fn shrink(premises: [Statement], supposed: Statement, world: World) -> World {
  proved require is_example(world, premises, supposed)
  claim is_example(result, premises, supposed)

  worlds.shrink(premises + [supposed], world)
}

// Like `verdict`, with the evidence.
pub fn mark(premises: [Statement], conclusion: Statement) -> Marking? {
  claim if result is some(found) {
    is_right(found.verdict(), premises, conclusion)
  } else {
    are_contradictory(premises)
  }

  claim match result {
    some(:certain(found)) => chains.is_valid(found, premises + [conclusion.denial()])
    some(:impossible(found, against)) => chains.is_valid(found, premises + [conclusion])
      and is_counterexample(against, premises, conclusion)
    some(:undecided(example, against)) =>
      is_example(example, premises, conclusion) and is_counterexample(against, premises, conclusion)
    none => true
  }

  denial = conclusion.denial()
  match (suppose(premises, conclusion), suppose(premises, denial)) {
    (:possible(_), :contradictory(found)) => :certain(found)
    (:contradictory(found), :possible(against)) =>
      :impossible(found, shrink(premises, denial, against))
    (:possible(example), :possible(against)) =>
      :undecided(shrink(premises, conclusion, example), shrink(premises, denial, against))
    (:contradictory(_), :contradictory(_)) => none
  }
}

// Returns the lines that the proof of `proved` uses.
pub fn grounds(lines: [Statement], assumed: [Statement], proved: Statement) -> List<Statement> {
  claim are_among(result, lines) and not can_be_false(result + assumed, proved)

  :contradictory(found) =
    chains.search(lines + assumed + [proved.denial()]) else panic("it follows")
  used = lines.filter(line => line == found.start or found.links.has(line) or line == found.end)
  proof chains.valid_means_contradictory(found, used + assumed + [proved.denial()])
  used
}
