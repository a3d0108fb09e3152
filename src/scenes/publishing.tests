// Publishing and withdrawing a question through the routes. Refusals for its names are in
// names.tests.
import json
import tasks
import server/scenarios { TestClient }
import /src/helpers { asking, asking_with_members, five, offering, said }
import /src/main { with_server }
import /src/options { Option }
import /src/questions { Conclusion, Question }
import ./support/clients { draft, join, published, review_of }
import ./support/direct_sql { draft_by_sql, try_publishing }
import ./support/samples { civil_servants, either_or, poets, some_teachers, spelling }

with main

fn refusal_of(tutor: TestClient, question: Question) -> Text {
  refused = tutor.post("/questions/{draft(tutor, question)}/publish", "")
  expect refused.status() == 409
  refused.text_at("code")
}

test "a question with contradictory statements or a wrong key can't be published" {
  with_server(() => {
    tara = join("tara", :tutor)
    var second_is_wrong = asking("all a b", "all a b", :certain)
    second_is_wrong.conclusions.push(Conclusion { statement: said("some a b"), key: :certain })
    for (question, why) in [
      (
        asking("all a b, some_not a b", "all a b", :certain),
        "The statements contradict each other.",
      ),
      (
        asking_with_members("all a b, no a b", "all a b", :certain),
        "The statements contradict each other.",
      ),
      (asking("all a b", "all b a", :certain), "The key to conclusion 1 is wrong."),
      (second_is_wrong, "The key to conclusion 2 is wrong."),
    ] {
      path = "/questions/{draft(tara, question)}"
      refused = tara.post("{path}/publish", "")
      expect refused.status() == 409 and refused.text_at("error") == why
      expect tara.post("{path}/withdraw", "").text_at("code") == "not_published"
      expect tara.get(path).text_at("status") == "draft"
    }

    _ = published(tara, Question { ..second_is_wrong, groups_have_members: true })
  })
}

test "a question with several flaws is refused for the first in rank" {
  with_server(() => {
    tara = join("tara", :tutor)
    flaws: List<(Str, Str)> = [
      ("wrong_key", "all a b"),
      ("contradictory", "some_not a b"),
      ("similar_names", "all c cs"),
      ("negated_name", "all d not"),
      ("two_spellings", "all x y"),
    ]
    for at, (code, _) in flaws {
      given = flaws[..at + 1].map(flaw => flaw.1).join(", ")
      id = draft_by_sql(tara, spelling(asking(given, "all b a", :certain), civil_servants))
      expect tara.post("/questions/{id}/publish", "").text_at("code") == code
    }
  })
}

test "a published question can be withdrawn and brought back, but never changed" {
  with_server(() => {
    tara = join("tara", :tutor)
    path = "/questions/{published(tara, asking("all a b", "all b a"))}"
    for (action, status) in [("withdraw", "withdrawn"), ("publish", "published")] {
      expect tara.post("{path}/{action}", "").status() == 204
      expect tara.get(path).text_at("status") == status
      expect tara.put(path, poets).text_at("code") == "not_a_draft"
      expect tara.delete(path).text_at("code") == "not_a_draft"
    }
  })
}

test "publishing or withdrawing a question twice is the same as doing it once" {
  with_server(() => {
    tara = join("tara", :tutor)
    id = published(tara, some_teachers())
    for action in ["publish", "withdraw", "withdraw"] {
      expect tara.post("/questions/{id}/{action}", "").status() == 204
    }

    expect join("chitra", :candidate).get("/practice/{id}").status() == 404
  })
}

test "a wrong key that's saved during publishing is never published" {
  with_server(() => {
    tara = join("tara", :tutor)
    path = "/questions/{draft(tara, asking("all a b", "all b a"))}"
    wrong = json.encode(asking("all a b", "all b a", :certain))
    statuses = simulate(only: [], () => tasks.map_index(2, i => {
      if i == 0 { tara.post("{path}/publish", "").status() } else { tara.put(path, wrong).status() }
    }))

    after = tara.get(path)
    outcome = (
      statuses[0],
      statuses[1],
      after.text_at("status"),
      after.text_at("question.conclusions.0.key"),
    )
    expect outcome == (204, 409, "published", "undecided")
      or outcome == (409, 200, "draft", "certain")
  })
}

// ## Questions with options

test "a question is published only with its right option as the key" {
  with_server(() => {
    tara = join("tara", :tutor)
    saved = tara.post("/questions", json.encode(either_or()))
    expect saved.json_at("question") == json.encode(either_or())
    expect saved.int_at("review.right_option") == 3 and saved.int_at("review.pairs.size") == 1
    expect saved.json_at("review.pairs.0.conclusions") == "[1,2]"
    expect saved.text_at("review.pairs.0.proof.3")
      == "That can't be, so either some poets are judges or no judges are poets."
    expect not saved.contains("is_key_right")
    expect tara.post("/questions/1/publish", "").status() == 204
    expect refusal_of(tara, either_or(key_option: 4)) == "wrong_key"

    (before, after) = (five()[..2].map(each => copy each), five()[3..].map(each => copy each))
    var lacking = either_or(before + after)
    lacking.conclusions[0].key = :certain
    expect review_of(tara, lacking).right_option is none
    expect refusal_of(tara, lacking) == "no_right_option"
    declining = either_or(before + [Option { none_of_these: true }] + after)
    expect review_of(tara, declining).right_option == 3
    _ = published(tara, declining)
  })
}

test "a contradiction has no right option or pairs, and outranks the lack of one" {
  with_server(() => {
    tara = join("tara", :tutor)
    question = offering(asking_with_members("all a b, no a b", "some a c, no a c"), five(), 4)
    review = review_of(tara, question)
    expect review.right_option is none and review.pairs is none
    expect refusal_of(tara, question) == "contradictory"
    expect refusal_of(tara, Question {
      ..question,
      options: some([Option { follow: [1] }, Option { follow: [2] }]),
      key_option: 1,
    }) == "contradictory"
  })
}

test "a key that's given beside options has to be right" {
  with_server(() => {
    tara = join("tara", :tutor)
    given = "all poets teachers, all teachers readers"
    var question =
      offering(asking_with_members(given, "all poets readers, some_not poets readers"), five(), 1)
    question.conclusions[1].key = :undecided
    expect review_of(tara, question).conclusions.map(each => each.is_key_right) == [none, false]
    expect refusal_of(tara, question) == "wrong_key"
      and try_publishing(tara, question) == (false, 409)
    question.conclusions[1].key = :impossible
    expect try_publishing(tara, question) == (true, 204)
  })
}
