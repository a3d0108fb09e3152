// Follows chains of statements, to find either a world in which they're all true or a
// contradiction.
//
// Each particular statement promises an individual, and the all statements then put that individual
// in further groups. Nothing else forces anybody into a group. So if none of those individuals
// breaks a statement, together they're a world.
import ./meaning { Individual, World, are_contradictory, are_true, is_true }
import ./names { Group }
import ./statements { Statement }

// `start` promises an individual, each of the `links` puts them in another group, and `end` then
// forbids what they've become.
pub data Contradiction { start: Statement, links: List<Statement>, end: Statement }

pub type Outcome = possible(World) | contradictory(Contradiction)

// Whether a chain has shown that its individual is in the group.
pub spec fn reaches(start: Statement, links: [Statement], group: Group) -> Bool {
  group == start.subject
    or (start.form == :some_are and group == start.predicate)
    or any link in links { link.predicate == group }
}

// Every link is an all statement among the premises, and is used forward: the individual is already
// known to be in its subject, and `reaches` learns only its predicate.
pub spec fn runs_forward(premises: [Statement], start: Statement, links: [Statement]) -> Bool {
  every at, link in links {
    premises.has(link) and link.form == :all_are and reaches(start, links[..at], link.subject)
  }
}

pub spec fn forbids(start: Statement, links: [Statement], end: Statement) -> Bool {
  (end.form == :none_are or (end.form == :some_are_not and end == start))
    and reaches(start, links, end.subject)
    and reaches(start, links, end.predicate)
}

pub spec fn is_valid(found: Contradiction, premises: [Statement]) -> Bool {
  premises.has(found.start)
    and found.start.is_particular()
    and runs_forward(premises, found.start, found.links)
    and premises.has(found.end)
    and forbids(found.start, found.links, found.end)
}

// An individual who begins where a chain does is in every group that the chain reaches.
proof fn links_hold(
  premises: [Statement],
  start: Statement,
  links: [Statement],
  world: World,
  one: Individual,
) {
  require are_true(premises, world), world.has(one), runs_forward(premises, start, links)
  require every group: Group {
    if reaches(start, [], group) { one.has(group) }
  }

  claim every link in links { one.has(link.predicate) }

  if links.size > 0 {
    links_hold(premises, start, links[..links.size - 1], world, one)
  }
}

proof fn rules_out(found: Contradiction, premises: [Statement], world: World) {
  require is_valid(found, premises)
  claim not are_true(premises, world)

  if are_true(premises, world) {
    start = found.start
    promised = world.first_where(one => {
      one.has(start.subject) and one.has(start.predicate) == (start.form == :some_are)
    })

    if promised is some(one) { links_hold(premises, start, found.links, world, one) }
  }
}

pub proof fn valid_means_contradictory(found: Contradiction, premises: [Statement]) {
  require is_valid(found, premises)
  claim are_contradictory(premises)

  prove every world: World { not are_true(premises, world) } by {
    rules_out(found, premises, world)
  }
}

data Chain { links: List<Statement>, individual: Individual }

// Goes breadth first, so that each group is reached by as few links as it can be.
fn follow(premises: [Statement], start: Statement) -> Chain {
  claim runs_forward(premises, start, result.links)
  claim every group: Group {
    result.individual.has(group) == reaches(start, result.links, group)
  }

  claim every premise in premises {
    if premise.form == :all_are and result.individual.has(premise.subject) {
      result.individual.has(premise.predicate)
    }
  }

  var links = List<Statement>(), groups: Individual = [start.subject], done = 0
  if start.form == :some_are { groups.push_unique(start.predicate) }
  while done < groups.size {
    invariant runs_forward(premises, start, links)
    invariant every group: Group { groups.has(group) == reaches(start, links, group) }
    invariant every premise in premises {
      if premise.form == :all_are and groups[..done].has(premise.subject) {
        groups.has(premise.predicate)
      }
    }

    for premise in premises {
      if premise.form == :all_are
          and premise.subject == groups[done]
          and not groups.has(premise.predicate) {
        links.push(premise)
        groups.push(premise.predicate)
      }
    }

    done += 1
  }

  Chain { links, individual: groups }
}

// Whether the individual whom `start` promises can't obey `end`.
fn is_dead_end(start: Statement, individual: Individual, end: Statement) -> Bool {
  (end.form == :none_are or (end.form == :some_are_not and end == start))
    and individual.has(end.subject)
    and individual.has(end.predicate)
}

// Drops the links that lead nowhere.
fn without_detours(take found: Contradiction, premises: [Statement]) -> Contradiction {
  proved require is_valid(found, premises)
  claim is_valid(result, premises)

  Contradiction { start, links: all_links, end } = take found
  var links = all_links
  for at in reverse 0..links.size {
    invariant runs_forward(premises, start, links) and forbids(start, links, end)

    group = links[at].predicate
    if group != end.subject
        and group != end.predicate
        and not links.any(link => link.subject == group) {
      links.remove(at)
    }
  }

  Contradiction { start, links, end }
}

// Of several contradictions, this returns the one with the fewest links.
pub fn search(premises: [Statement]) -> Outcome {
  claim match result {
    :possible(world) => are_true(premises, world)
    :contradictory(found) => is_valid(found, premises) and are_contradictory(premises)
  }

  var world: World = [], contradictions = List<Contradiction>()
  for at, start in premises {
    invariant every found in contradictions { is_valid(found, premises) }
    invariant if contradictions.is_empty() {
      every premise in premises {
        if not premise.is_particular() { is_true(premise, world) }
      }
    }

    invariant if contradictions.is_empty() {
      every premise in premises[..at] { is_true(premise, world) }
    }

    if not start.is_particular() { continue }
    Chain { links, individual } = follow(premises, start)
    for end in premises.filter(premise => is_dead_end(start, individual, premise)) {
      contradictions.push(without_detours(Contradiction { start, links, end }, premises))
    }

    world.push(individual)
  }

  shortest = contradictions.min_by(found => found.links.size) else return :possible(world)
  proof valid_means_contradictory(shortest, premises)
  :contradictory(shortest)
}
