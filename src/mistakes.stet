// Names the mistake behind an inference that doesn't hold. Each common mistake amounts to believing
// something that the statements don't say, so this looks for the belief that would make it hold.
import json { Json }
import sql { Row }
import ./marking
import ./meaning { World, are_among, are_true, is_right }
import ./names { Group }
import ./statements { Form, Statement }

pub table Mistake      | advice: Str {
  assumed_members      | "This question doesn't assume that groups have members. Only a some statement says that anybody exists."
  reversed_all         | "An all statement works one way. That all A are B doesn't mean that all B are A."
  joined_two_somes     | "Two some statements can be about different individuals, even if they share a group."
  joined_two_negatives | "Two negative statements about a shared group say nothing of how the other two are related."
  reversed_some_not    | "That some A are not B doesn't mean that some B are not A."
  some_as_only_some    | "Some means at least one, and perhaps all. It says nothing about the rest."
  some_as_all          | "What's true of some members of a group needn't be true of them all."
  unproved_as_false    | "A conclusion that doesn't follow may still be true. It's impossible only if the statements rule it out."
  unsupported          | "No chain of these statements leads there."
  opposite             | "These statements lead to the opposite."
  wrong_lines          | "That's true, but it needs a line that the step doesn't cite."
  missed_chain         | "These statements settle it."
  overlooked_members   | "This question assumes that every group has members, and that settles it."
  missed_possibility   | "A possibility follows if the statements leave any way for it to be true. It needn't be proved."
  missed_either        | "Neither conclusion is certain, but they name the same two groups and can't both be false. So either one or the other follows."
  false_either         | "Two conclusions are a pair only if both are undecided, they name the same two groups, and they can't both be false."
}

pub Mistake is Json
pub Mistake is Row

// `from` has the statements that were misread, and `belief` what they were taken to say or assume.
pub data Misreading { mistake: Mistake, from: List<Statement>, belief: Statement }

// Whether it's one all statement or several, each one's predicate being the next one's subject.
spec fn is_all_chain(lines: [Statement]) -> Bool {
  lines.size >= 1
    and (every line in lines { line.form == :all_are })
    and every at in 1..lines.size { lines[at - 1].predicate == lines[at].subject }
}

// Whether it's a misreading of statements, and quotes the sort that its advice is about.
pub spec fn is_misreading_of(mistake: Mistake, from: [Statement]) -> Bool {
  match mistake {
    :reversed_all => is_all_chain(from)
    :reversed_some_not => from.size == 1 and from[0].form == :some_are_not
    :some_as_only_some | :some_as_all =>
      from.size == 1 and from[0].form is :some_are | :some_are_not
    :joined_two_somes => from.size == 2
      and every line in from { line.form is :some_are | :some_are_not }
    :joined_two_negatives => from.size == 2
      and every line in from { line.form is :none_are | :some_are_not }
    else => false
  }
}

// Whether the lines would make `claimed` certain, if one group were known to have members.
pub spec fn lacks_only_members(lines: [Statement], claimed: Statement) -> Bool {
  any group: Group {
    is_right(
      :certain,
      lines + [Statement { form: :some_are, subject: group, predicate: group }],
      claimed,
    )
  }
}

spec fn Misreading.fits(self, lines: [Statement]) -> Bool {
  is_misreading_of(@mistake, @from) and are_among(@from, lines)
}

spec fn Misreading.assumes_members(
  self,
  lines: [Statement],
  assumed: [Statement],
  claimed: Statement,
) -> Bool {
  @mistake == :assumed_members
    and are_among(@from, lines)
    and lacks_only_members(@from + assumed, claimed)
}

// Returns the likeliest misreading of `lines` that makes `claimed` certain. `assumed` is what the
// question takes for granted beside them.
pub fn find_misreading(
  lines: [Statement],
  assumed: [Statement],
  claimed: Statement,
) -> Misreading? {
  claim if result is some(found) {
    found.fits(lines) or found.assumes_members(lines, assumed, claimed)
  }

  if find_assumed_members(lines, assumed, claimed) is some(found) { return found }
  known = without_implied(lines + assumed)
  misreadings(lines, claimed)
    .first_where(misreading => is_certain(copy known + [misreading.belief], claimed))
}

// Drops each premise that follows from the rest. A long chain has hundreds of reversals to try, and
// each try would otherwise follow that chain again for every step and every group's members.
fn without_implied(premises: [Statement]) -> List<Statement> {
  claim every world: World { are_true(result, world) == are_true(premises, world) }

  var kept = copy premises
  for at in reverse 0..premises.size {
    if marking.follows(kept[..at] + kept[at + 1..], kept[at]) { kept.remove(at) }
  }

  kept
}

fn is_certain(believed: [Statement], claimed: Statement) -> Bool {
  claim result == is_right(:certain, believed, claimed)

  marking.follows(believed, claimed) and not marking.follows(believed, claimed.denial())
}

// This belief is about a group, and not about any one line that names it. So what's quoted is the
// shortest chain that would lead from a member of some group to `claimed`.
fn find_assumed_members(
  lines: [Statement],
  assumed: [Statement],
  claimed: Statement,
) -> Misreading? {
  claim if result is some(found) { found.assumes_members(lines, assumed, claimed) }

  var found = List<Misreading>()
  for group in lines.flat_map(line => [line.subject, line.predicate]) {
    invariant every each in found { each.assumes_members(lines, assumed, claimed) }

    belief = Statement { form: :some_are, subject: group, predicate: group }
    if is_certain(lines + assumed + [belief], claimed) {
      from = marking.grounds(lines, assumed + [belief], claimed)
      found.push(Misreading { mistake: :assumed_members, from, belief })
    }
  }

  found.min_by(misreading => misreading.from.size)
}

// The likelier ones come first.
fn misreadings(lines: [Statement], claimed: Statement) -> List<Misreading> {
  claim every misreading in result { misreading.fits(lines) }

  var found = reversals(lines)
  for at, second in lines {
    found.append(lines[..at].filter_map(first => misjoin(first, second, claimed)))
  }

  for line in lines.filter(line => line.form == :some_are_not) {
    found.push(misread(:reversed_some_not, line, reversed(line)))
    found.push(misread(:some_as_only_some, line, Statement { ..line, form: :some_are }))
    found.push(misread(:some_as_all, line, Statement { ..line, form: :none_are }))
  }

  for line in lines.filter(line => line.form == :some_are) {
    for way in [line, reversed(line)] {
      found.push(misread(:some_as_only_some, line, Statement { ..way, form: :some_are_not }))
      found.push(misread(:some_as_all, line, Statement { ..way, form: :all_are }))
    }
  }

  found
}

// Each all statement read backward, and then each chain of them, the shortest first. Chains with
// the same ends give the same belief, so this goes breadth first and keeps just the first of those.
fn reversals(lines: [Statement]) -> List<Misreading> {
  claim every misreading in result { misreading.fits(lines) }

  links = lines.filter(line => line.form == :all_are)
  var found = links.map(link => misread(:reversed_all, link, reversed(link))), done = 0
  while done < found.size {
    invariant every each in found {
      is_all_chain(each.from) and each.mistake == :reversed_all and are_among(each.from, lines)
    }

    chain = copy found[done].from
    for link in links.filter(link => link.subject == chain[chain.size - 1].predicate) {
      belief = Statement { form: :all_are, subject: link.predicate, predicate: chain[0].subject }
      if not found.any(each => each.belief == belief) {
        found.push(Misreading { mistake: :reversed_all, from: chain + [link], belief })
      }
    }

    done += 1
  }

  found
}

fn misread(mistake: Mistake, line: Statement, belief: Statement) -> Misreading {
  Misreading { mistake, from: [line], belief }
}

fn reversed(line: Statement) -> Statement {
  Statement { form: line.form, subject: line.predicate, predicate: line.subject }
}

fn is_negative(line: Statement) -> Bool { line.form is :none_are | :some_are_not }

// Two particular statements, or two negative ones, that are joined through the group they share.
fn misjoin(first: Statement, second: Statement, claimed: Statement) -> Misreading? {
  mistake: Mistake = if first.is_particular() and second.is_particular() {
    :joined_two_somes
  } else if is_negative(first) and is_negative(second) {
    :joined_two_negatives
  } else {
    return none
  }

  (subject, predicate) = try outer_groups(first, second)
  joined = Statement { form: claimed.form, subject, predicate }
  belief = if claimed == joined or claimed == reversed(joined) {
    claimed
  } else if first.form == second.form {
    Statement { ..joined, form: first.form }
  } else {
    return none
  }

  Misreading { mistake, from: [first, second], belief }
}

// If two statements share just one group, returns their other two.
fn outer_groups(first: Statement, second: Statement) -> (Group, Group)? {
  for one in [first, reversed(first)] {
    for other in [second, reversed(second)] {
      if one.predicate == other.subject and one.subject != other.predicate {
        return (one.subject, other.predicate)
      }
    }
  }

  none
}
