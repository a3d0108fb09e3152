import ./helpers { Small, Smalls, all_said, holds, said, worlds_of }
import ./statements { Form }

fn verdict_on(premises: Str, conclusion: Str) -> Verdict? {
  verdict(all_said(premises), said(conclusion))
}

test verdict_on {
  "all a b, all b c", "all a c"      => :certain
  "all a b, all b c", "all c a"      => :undecided
  "all a b, no b c", "some c a"      => :impossible
  "some a b, some b c", "some a c"   => :undecided
  "some a b", "some_not a b"         => :undecided
  "all a b", "some a b"              => :undecided
  "all a b, some a a", "some a b"    => :certain
  "all a b, no a b", "all a c"       => :certain
  "all a b, some_not a b", "all a b" => none
}

// Counts the classical syllogisms that are valid, of the 256 that there are.
fn count_valid(assumed: [Statement]) -> Int {
  var valid = 0
  for major in [("m", "p"), ("p", "m")] {
    for minor in [("s", "m"), ("m", "s")] {
      for first in Form.all {
        for second in Form.all {
          premises = assumed + [
            Statement { form: first, subject: major.0, predicate: major.1 },
            Statement { form: second, subject: minor.0, predicate: minor.1 },
          ]
          valid += Form.all.count(form => {
            verdict(premises, Statement { form, subject: "s", predicate: "p" }) == :certain
          })
        }
      }
    }
  }

  valid
}

test "15 syllogisms are valid, and 24 if every group has members, as the textbooks say" {
  expect count_valid([]) == 15
  expect count_valid(all_said("some s s, some m m, some p p")) == 24
}

test "a marking agrees with trying every world" (smalls: Smalls, small: Small) {
  (premises, conclusion) = (smalls.map(each => each.statement()), small.statement())
  possible = worlds_of(premises)
  true_in = possible.count(world => holds(conclusion, world))
  match mark(premises, conclusion) {
    none => expect possible.is_empty()
    some(:certain(_)) => expect 0 < true_in and true_in == possible.size
    some(:impossible(_, against)) => {
      expect true_in == 0
      expect premises.all(premise => holds(premise, against)) and not holds(conclusion, against)
    }
    some(:undecided(example, against)) => {
      expect premises.all(premise => holds(premise, example) and holds(premise, against))
      expect holds(conclusion, example) and not holds(conclusion, against)
    }
  }
}
