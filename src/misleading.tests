import ./helpers { asking }
import ./statements { Statement }

// A question whose groups first appear in this order.
fn naming(groups: [Group]) -> Question {
  statements = groups.map(group => Statement { form: :all_are, subject: group, predicate: group })
  Question { ..asking("all a b", "all a b"), statements }
}

fn is_refused(name: Group) -> Bool { not name_problems(naming([name])).is_empty() }

test is_refused {
  "not teachers"             => true
  "NOT   Teachers"           => true
  "not\u{a0}teachers"        => true
  "n\u{ad}ot teachers"       => true
  "\u{200b} not teachers"    => true
  "not for profit firms"     => true
  "Not"                      => true
  "notaries"                 => false
  "not-for-profit firms"     => false
  "not\u{2011}for-profits"   => false
  "teachers not in the city" => false
  "knot makers"              => false
}

test "each negated name is listed once, as it first appears, even if only a conclusion has it" {
  var question = naming(["not b", "a", "Not a", "NOT  B"])
  question.conclusions[0].statement.predicate = "not c"
  expect name_problems(question).map(problem => problem.names) == [["not b"], ["Not a"], ["not c"]]
}
