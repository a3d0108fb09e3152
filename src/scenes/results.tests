// A question's results, which count each candidate's first attempt.
import json
import tasks
import /src/answers { Answer, Step }
import /src/helpers { asking, asking_with_members, concluded, said }
import /src/main { with_server }
import /src/questions { Question }
import ./support/clients { admin, attempt, choose, join, outcome_of, published, results_of }
import ./support/direct_sql { is_accepted }
import ./support/samples { certain, either_or, two_somes, undecided }
import ./support/sittings { Place }
import ./support/told { save_old_attempt, was_told }

with main

fn poets_and_teachers() -> Question {
  var question = asking_with_members("all poets teachers", "some teachers poets", :certain)
  question.conclusions.push(concluded("all teachers poets"))
  question
}

test "a question's results count each candidate's first attempt, by its score" {
  with_server(() => {
    tara = join("tara", :tutor)
    (a, b, c) = (join("a", :candidate), join("b", :candidate), join("c", :candidate))
    id = published(tara, poets_and_teachers())
    expect results_of(a, id) == `{"candidates":0,"full_marks":0}`

    _ = attempt(a, id, [certain, undecided])
    _ = attempt(b, id, [certain, certain])
    expect results_of(c, id) == `{"candidates":2,"full_marks":1}`
    expect outcome_of(attempt(b, id, [certain, undecided])) == "2 of 2"
    expect results_of(c, id) == `{"candidates":2,"full_marks":1}`

    unsound = Answer {
      ..undecided,
      steps: [Step { from: [1], statement: said("all teachers poets") }],
    }

    expect outcome_of(attempt(c, id, [certain, unsound])) == "2 of 2, reversed_all on 2"
    expect results_of(c, id) == `{"candidates":3,"full_marks":2}`
  })
}

test "the results count the options that were chosen first, and outlast a withdrawal" {
  with_server(() => {
    tara = join("tara", :tutor)
    (a, b) = (join("a", :candidate), join("b", :candidate))
    (c, d) = (join("c", :candidate), join("d", :candidate))
    (plain, id) = (published(tara, poets_and_teachers()), published(tara, either_or()))
    expect results_of(tara, id) == `{"candidates":0,"full_marks":0,"chosen":[0,0,0,0,0]}`
    for (candidate, second) in [(a, undecided), (b, certain), (c, undecided)] {
      expect attempt(candidate, plain, [certain, second]).status() == 201
    }

    for (candidate, option) in [(a, 3), (b, 4), (c, 4), (b, 3), (a, 1)] {
      expect choose(candidate, id, option).status() == 201
    }

    of_three = `{"candidates":3,"full_marks":1,"chosen":[0,0,1,2,0]}`
    expect results_of(tara, id) == of_three and results_of(b, id) == of_three
    expect choose(d, id, 6).status() == 400 and results_of(tara, id) == of_three

    expect attempt(d, id, [undecided, undecided]).status() == 201
    expect choose(d, id, 1).status() == 201
    of_four = `{"candidates":4,"full_marks":2,"chosen":[0,0,1,2,0]}`
    expect results_of(tara, id) == of_four and results_of(d, id) == of_four

    for action in ["withdraw", "publish"] {
      expect tara.post("/questions/{id}/{action}", "").status() == 204
    }

    expect results_of(tara, id) == of_four and results_of(a, id) == of_four
    expect results_of(a, plain) == `{"candidates":3,"full_marks":2}`
  })
}

test "a candidate is shown others' choices only after attempting that question" {
  with_server(() => {
    (tara, chitra, chand) =
      (join("tara", :tutor), join("chitra", :candidate), join("chand", :candidate))
    (id, other) = (published(tara, either_or()), published(tara, either_or()))
    expect choose(chand, id, 3).status() == 201
    expect choose(chitra, other, 3).status() == 201 and choose(chitra, id, 6).status() == 400
    expect results_of(chitra, id) == `{"candidates":1,"full_marks":1}`
    for reader in [chand, tara, join("tariq", :tutor), admin()] {
      expect results_of(reader, id) == `{"candidates":1,"full_marks":1,"chosen":[0,0,1,0,0]}`
    }

    expect attempt(chitra, id, [certain, undecided]).status() == 201
    expect results_of(chitra, id) == `{"candidates":2,"full_marks":1,"chosen":[0,0,1,0,0]}`
  })
}

test "results include an earlier build's attempts, and the first is the one with the lowest id" {
  with_server(() => {
    (tara, first) = (join("tara", :tutor), join("first", :candidate))
    id = published(tara, asking("all a b", "all b a"))
    save_old_attempt(
      `{"verdict":"certain"}`,
      was_told("reversed_all", ["all a are b"], "all b are a"),
    )
    expect results_of(tara, id) == `{"candidates":1,"full_marks":0}`

    expect attempt(first, id, [undecided]).int_at("score") == 1
    expect is_accepted("update attempt set created_at = now() + interval '1 day' where id = 1")

    expect results_of(tara, id) == `{"candidates":1,"full_marks":0}`
  })
}

test "of the options that a candidate sends at once, just the one with the lowest id is counted" {
  with_server(() => {
    (tara, chitra) = (join("tara", :tutor), join("chitra", :candidate))
    id = published(tara, either_or())
    saved =
      simulate(only: [], () => tasks.map_index(2, i => choose(chitra, id, 3 + i).int_at("id")))
    expect results_of(tara, id)
      == if saved[0] < saved[1] {
        `{"candidates":1,"full_marks":1,"chosen":[0,0,1,0,0]}`
      } else {
        `{"candidates":1,"full_marks":0,"chosen":[0,0,0,1,0]}`
      }
  })
}

// ## Against a count of drawn attempts

// Option 6 is refused, as is any option on the first question, which has none.
type OptionNumber = Int where 1 <= it <= 6
type Sent = option(OptionNumber) | verdicts(Bool, Bool)
data Try { candidate: Place, question: Place, sent: Sent }
type Tries = List<Try> where 8 <= it.size <= 20

fn Try.is_taken(self) -> Bool {
  @sent is not :option(6) and (@question != :first or @sent is :verdicts(_, _))
}

// Works out a question's results from what was sent, by the rules in README.md.
fn expected_results(tries: [Try], question: Place, reader: Place?) -> Text {
  var firsts = List<Try>()
  for one in tries {
    is_retry = firsts.any(first => first.candidate == one.candidate)
    if one.question == question and one.is_taken() and not is_retry { firsts.push(one) }
  }

  full_marks = firsts.count(first => first.sent is :option(3) | :verdicts(true, true))
  chosen: List<Int> =
    List.filled_by(5, at => firsts.count(first => first.sent is :option(n) and n == at + 1))
  may_see = reader is none or firsts.any(first => first.candidate == reader) or chosen.sum() == 0
  counts = json.object().put("candidates", firsts.size).put("full_marks", full_marks)
  if question != :first and may_see {
    counts.put("chosen", chosen).finish()
  } else {
    counts.finish()
  }
}

test "after every attempt, the results are a count of the first ones" (tries: Tries) {
  set_time_limit(2m)
  with_server(() => {
    tara = join("tara", :tutor)
    candidates = Place.all.map(place => join(place.name, :candidate))
    plain = asking_with_members(two_somes, "some poets judges, no judges poets")
    ids = [plain, either_or(), either_or()].map(question => published(tara, question))
    for at, one in tries {
      (candidate, id) = (candidates[Int(one.candidate)], ids[Int(one.question)])
      marked = match one.sent {
        :option(number) => choose(candidate, id, number)
        :verdicts(first, second) => attempt(
          candidate,
          id,
          [first, second].map(is_right => if is_right { undecided } else { certain }).list(),
        )
      }

      expect marked.status() == if one.is_taken() { 201 } else { 400 }
      for reader in [none, some(Place.first), some(Place.second)] {
        page = (if reader is some(place) { candidates[Int(place)] } else { tara }).get("/practice")
        for question in Place.all {
          expect page.json_at("items.{Int(question)}.results")
            == expected_results(tries[..at + 1], question, reader)
        }
      }
    }
  })
}
