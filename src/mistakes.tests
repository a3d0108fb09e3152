import ./helpers { Small, Smalls, all_said, said }

fn mistake_in(lines: Str, claimed: Str) -> Mistake? {
  find_misreading(all_said(lines), [], said(claimed))?.mistake
}

test mistake_in {
  "all a b", "all b a"                      => :reversed_all
  "all a b, all c b", "all a c"             => :reversed_all
  "all a b, some b c", "some a c"           => :reversed_all
  "all a b, no a c", "no b c"               => :reversed_all
  "all a b", "some a b"                     => :assumed_members
  "no a b", "some_not b a"                  => :assumed_members
  "some a b, some b c", "some a c"          => :joined_two_somes
  "some b a, some_not b c", "some_not a c"  => :joined_two_somes
  "some a b, some b c, all c d", "some a d" => :joined_two_somes
  "no a b, no b c", "no c a"                => :joined_two_negatives
  "no a b, no b c", "all a c"               => :joined_two_negatives
  "some_not a b", "some_not b a"            => :reversed_some_not
  "some a b", "some_not a b"                => :some_as_only_some
  "some_not a b", "some a b"                => :some_as_only_some
  "some a b", "all b a"                     => :some_as_all
  "some_not a b", "no a b"                  => :some_as_all
  "all a b, all c d", "all a d"             => none
}

test "the statement that was misread is named" {
  expect find_misreading(all_said("all a b, all x y, all c b"), [], said("all a c"))?.from
    == all_said("all c b")
}

test "a belief that contradicts the statements explains nothing" {
  expect mistake_in("all a b, some_not b a", "all x y") is none
}

test "members can't be wrongly assumed if the question assumes them" {
  members = all_said("some a a, some b b, some c c")
  expect find_misreading(all_said("all a b, all c b"), members, said("some a c"))?.mistake
    == :reversed_all
}

// Only this statement names z, and it doesn't say that anybody exists, so it can't matter.
test "a statement that has no bearing is never quoted as misread" (smalls: Smalls, small: Small) {
  (lines, claimed) = (smalls.map(each => each.statement()), small.statement())
  if marking.follows(lines, claimed) { return }
  mistake = find_misreading(lines, [], claimed)?.mistake
  for at, line in lines {
    for group in [line.subject, line.predicate] {
      for idle in all_said("all z {group}, all {group} z, no z {group}, no {group} z") {
        found = find_misreading(lines[..at] + [idle] + lines[at..], [], claimed)
        expect found?.mistake == mistake
        if found is some(misreading) { expect not misreading.from.has(idle) }
      }
    }
  }
}

// ## Reversals, against trying every chain

// Most of these lines are all statements, so that they make chains with forks, loops and shortcuts.
type Name = a | b | c | d | e
data Link { subject: Name, predicate: Name }
data Other { form: Form, link: Link }
type Links = List<Link> where 3 <= it.size <= 6
type Others = List<Other> where it.size <= 2

fn Link.statement(self, form: Form) -> Statement {
  Statement { form, subject: @subject.name, predicate: @predicate.name }
}

// Every way to go on from `start` that uses no line twice, with `start` itself.
fn chains_from(start: List<Statement>, lines: [Statement]) -> List<List<Statement>> {
  next = lines.filter(line => {
    line.form == :all_are
      and line.subject == start[start.size - 1].predicate
      and not start.has(line)
  })

  var found: List<List<Statement>> = [start]
  for line in next { found.append(chains_from(start + [line], lines)) }
  found
}

test "reversed_all quotes a shortest chain whose reversal explains the claim, whenever one does" (
  links: Links,
  others: Others,
  form: Form,
  has_members: Bool,
) {
  set_time_limit(2m)
  lines = others.map(other => other.link.statement(other.form))
    + links.map(link => link.statement(:all_are))
  assumed = if has_members {
    all_said("some a a, some b b, some c c, some d d, some e e")
  } else {
    []
  }

  every_chain =
    lines.filter(line => line.form == :all_are).flat_map(line => chains_from([line], lines))
  for subject in Name.all {
    for predicate in Name.all {
      claimed = Link { subject, predicate }.statement(form)
      if marking.follows(lines + assumed, claimed) { continue }
      found = find_misreading(lines, assumed, claimed)
      if found?.mistake == :assumed_members { continue }  // It ranks first.

      explaining = every_chain.filter(chain => {
        belief = said("all {chain[chain.size - 1].predicate} {chain[0].subject}")
        marking.verdict(lines + assumed + [belief], claimed) == :certain
      })

      expect (found?.mistake == :reversed_all) == not explaining.is_empty()
      if found is some(Misreading { mistake: :reversed_all, from, .. }) {
        expect explaining.has(from) and explaining.all(chain => from.size <= chain.size)
      }
    }
  }
}
