import ./helpers { Small, Smalls, all_said, said }

fn mistake_in(lines: Str, claimed: Str) -> Mistake? {
  find_misreading(all_said(lines), [], said(claimed))?.mistake
}

test mistake_in {
  "all a b", "all b a"                      => :reversed_all
  "all a b, all c b", "all a c"             => :reversed_all
  "all a b, some b c", "some a c"           => :reversed_all
  "all a b, no a c", "no b c"               => :reversed_all
  "all a b", "some a b"                     => :assumed_members
  "no a b", "some_not b a"                  => :assumed_members
  "some a b, some b c", "some a c"          => :joined_two_somes
  "some b a, some_not b c", "some_not a c"  => :joined_two_somes
  "some a b, some b c, all c d", "some a d" => :joined_two_somes
  "no a b, no b c", "no c a"                => :joined_two_negatives
  "no a b, no b c", "all a c"               => :joined_two_negatives
  "some_not a b", "some_not b a"            => :reversed_some_not
  "some a b", "some_not a b"                => :some_as_only_some
  "some_not a b", "some a b"                => :some_as_only_some
  "some a b", "all b a"                     => :some_as_all
  "some_not a b", "no a b"                  => :some_as_all
  "all a b, all c d", "all a d"             => none
}

test "the statement that was misread is named" {
  expect find_misreading(all_said("all a b, all x y, all c b"), [], said("all a c"))?.from
    == all_said("all c b")
}

test "a belief that contradicts the statements explains nothing" {
  expect mistake_in("all a b, some_not b a", "all x y") is none
}

test "members can't be wrongly assumed if the question assumes them" {
  members = all_said("some a a, some b b, some c c")
  expect find_misreading(all_said("all a b, all c b"), members, said("some a c"))?.mistake
    == :reversed_all
}

// Only this statement names z, and it doesn't say that anybody exists, so it can't matter.
test "a statement that has no bearing is never quoted as misread" (smalls: Smalls, small: Small) {
  (lines, claimed) = (smalls.map(each => each.statement()), small.statement())
  if marking.follows(lines, claimed) { return }
  mistake = find_misreading(lines, [], claimed)?.mistake
  for at, line in lines {
    for group in [line.subject, line.predicate] {
      for idle in all_said("all z {group}, all {group} z, no z {group}, no {group} z") {
        found = find_misreading(lines[..at] + [idle] + lines[at..], [], claimed)
        expect found?.mistake == mistake
        if found is some(misreading) { expect not misreading.from.has(idle) }
      }
    }
  }
}
