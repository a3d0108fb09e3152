// Making an attempt, and the score and feedback that it gets.
import json
import tasks
import server/scenarios { kill, start }
import /src/answers { Answer, Step }
import /src/explanations { Imaginary }
import /src/helpers {
  all_said, asking, asking_with_members, concluded, five, holds, offering, said,
}
import /src/main { with_server }
import /src/questions { Conclusion, Question }
import ./support/clients { attempt, choose, draft, join, outcome_of, published, results_of }
import ./support/direct_sql { is_accepted }
import ./support/samples {
  certain, either_or, some_teachers, two_somes, undecided, with_possibility,
}
import ./support/told { check_reports, mistakes_told, named_in, tally_at }

with main

test "an attempt is its candidate's alone, and outlasts a restart and a withdrawal" {
  with_server(() => {
    (tara, chitra, chand) =
      (join("tara", :tutor), join("chitra", :candidate), join("chand", :candidate))
    id = published(tara, asking("all a b", "all b a"))
    marked = attempt(chitra, id, [certain])
    expect tara.post("/questions/{id}/withdraw", "").status() == 204
    kill()
    start([])
    path = "/attempts/{marked.int_at("id")}"
    expect chitra.get(path).body == marked.body
      and chitra.get("/attempts").int_at("items.size") == 1
    expect chand.get(path).status() == 404 and chand.get("/attempts").int_at("items.size") == 0
    expect attempt(chitra, id, [undecided]).status() == 404
  })
}

// ## Attempts that are refused

test "an attempt that doesn't fit its question is refused" {
  with_server(() => {
    id = published(join("tara", :tutor), asking("all a b", "all b a"))
    chitra = join("chitra", :candidate)
    own_line = Answer { verdict: :certain, steps: [Step { from: [2], statement: said("all b a") }] }
    stranger = Answer { verdict: :certain, steps: [Step { from: [1], statement: said("all z a") }] }
    expect attempt(chitra, id, []).text_at("code") == "answer_count"
    expect attempt(chitra, id, [certain, certain]).text_at("code") == "answer_count"
    expect attempt(chitra, id, [own_line]).text_at("code") == "unknown_line"
    expect attempt(chitra, id, [stranger]).text_at("code") == "unknown_group"
    expect chitra.get("/attempts").int_at("items.size") == 0
  })
}

test "an attempt sends its answers or an option that the question has, and not both" {
  with_server(() => {
    (tara, chitra) = (join("tara", :tutor), join("chitra", :candidate))
    (id, plain) = (published(tara, either_or()), published(tara, asking("all a b", "all b a")))
    for refused in [choose(chitra, id, 6), choose(chitra, id, 0), choose(chitra, plain, 1)] {
      expect refused.status() == 400 and refused.text_at("code") == "unknown_option"
    }

    both = json.object().put("option", 3).put("answers", [undecided, undecided]).finish()
    for body in [both, `{"option":3,"answers":[]}`, `{}`] {
      expect chitra.post("/practice/{id}/attempts", body).status() == 400
    }

    expect chitra.post("/practice/{plain}/attempts", `{}`).body
      == `{"error":"answers: is needed","field":"answers"}`
    expect chitra.get("/attempts").int_at("items.size") == 0
  })
}

test "an answer has up to 20 steps" {
  step = json.encode(Step { from: [1], statement: said("all poets teachers") })
  (opening, closing) = (`{"answers":[{"verdict":"certain","steps":[`, "]}]}")
  twenty = List.filled(20, step).join(",")
  with_server(() => {
    path = "/practice/{published(join("tara", :tutor), some_teachers())}/attempts"
    chitra = join("chitra", :candidate)
    expect chitra.post(path, "{opening}{twenty}{closing}").status() == 201
    refused = chitra.post(path, "{opening}{twenty},{step}{closing}")
    expect refused.status() == 400 and refused.text_at("field") == "answers[0].steps"
  })
}

test "an attempt's fields are checked first, then its question, then the quota, and then its fit" {
  with_server(() => {
    id = published(join("tara", :tutor), some_teachers())
    chitra = join("chitra", :candidate)
    (path, missing) = ("/practice/{id}/attempts", "/practice/{id + 1}/attempts")
    for (body, field) in [(`{}`, "answers"), (`{"option":1,"answers":[]}`, "option")] {
      refused = chitra.post(missing, body)
      expect refused.status() == 400 and refused.text_at("field") == field
    }

    expect chitra.post(missing, `{"option":1}`).status() == 404

    expect is_accepted("""
      insert into attempt (candidate_id, question_id, answers, score, out_of)
      select id, {id}, {json.AsText([certain].list())}, 1, 1
      from account, generate_series(1, 99) where name = 'chitra'
      """)
    expect attempt(chitra, id, [certain]).status() == 201
    expect chitra.post(path, `{}`).status() == 400
    for refused in [choose(chitra, id, 1), attempt(chitra, id, [])] {
      expect refused.status() == 409 and refused.text_at("code") == "over_quota"
    }
  })
}

// ## By answers

test "a candidate is shown where their inference failed" {
  with_server(() => {
    var question = asking("all poets teachers, all teachers readers", "all poets readers", :certain)
    question.conclusions.push(Conclusion { statement: said("all teachers poets"), key: :undecided })
    id = published(join("tara", :tutor), question)
    chitra = join("chitra", :candidate)
    working = Answer {
      verdict: :certain,
      steps: [
        Step { from: [1, 2], statement: said("all poets readers") },
        Step { from: [3], statement: said("all readers poets") },
      ],
    }

    marked = attempt(chitra, id, [working, certain])
    expect marked.status() == 201 and (marked.int_at("score"), marked.int_at("out_of")) == (1, 2)
    expect marked.int_at("feedback.0.explanation.proof.size") == 6
    expect marked.int_at("feedback.0.mistake.step") == 2
    expect marked.json_at("feedback.0.mistake.is_inferred") == "false"
    expect marked.json_at("feedback.0.mistake.from") == `["all poets are readers"]`
    expect marked.json_at("feedback.0.mistake.explanation.counterexample")
      == `[{"member_of":["readers"],"not_member_of":["poets","teachers"]}]`
    expect marked.json_at("feedback.1.is_correct") == "false"
    expect marked.text_at("feedback.1.mistake.kind") == "reversed_all"
    expect marked.json_at("feedback.1.mistake.is_inferred") == "true"
    expect marked.json_at("feedback.1.explanation.counterexample")
      == `[{"member_of":["teachers","readers"],"not_member_of":["poets"]}]`
    expect not attempt(chitra, id, [certain, undecided]).contains("mistake")
  })
}

test "a step that cites no lines is judged on what's assumed about members alone" {
  with_server(() => {
    id = published(join("tara", :tutor), some_teachers())
    chitra = join("chitra", :candidate)
    for (text, outcome) in [
      ("some poets poets", "1 of 1"),
      ("all poets teachers", "1 of 1, wrong_lines on 1"),
      ("all teachers poets", "1 of 1, unsupported on 1"),
    ] {
      step = Step { from: [], statement: said(text) }
      marked = attempt(chitra, id, [Answer { ..certain, steps: [step] }])
      expect outcome_of(marked) == outcome
      if outcome != "1 of 1" {
        expect marked.int_at("feedback.0.mistake.step") == 1
        expect marked.json_at("feedback.0.mistake.from") == "[]"
      }
    }
  })
}

test "reading a chain backward is reversed_all, and quotes the chain in order" {
  with_server(() => {
    (tara, chitra) = (join("tara", :tutor), join("chitra", :candidate))
    id = published(
      tara,
      asking_with_members("all teachers readers, all poets teachers", "all readers poets"),
    )
    both = Answer {
      ..certain,
      steps: [Step { from: [1, 2], statement: said("all readers poets") }],
    }

    for answer in [certain, both] {
      expect named_in(attempt(chitra, id, [answer])) == [
        "reversed_all: all poets are teachers, all teachers are readers / all readers are poets",
      ]
    }

    one = Answer { ..certain, steps: [Step { from: [1], statement: said("all readers poets") }] }
    expect named_in(attempt(chitra, id, [one]))
      == ["unsupported: all teachers are readers / all readers are poets"]
  })
}

test "a reversed chain ranks after one reversed statement, and ahead of the other misreadings" {
  with_server(() => {
    (tara, chitra) = (join("tara", :tutor), join("chitra", :candidate))
    chain = "all poets teachers, all teachers readers"
    quoted = "all poets are teachers, all teachers are readers"
    some_judges =
      published(tara, asking_with_members("{chain}, some readers judges", "some poets judges"))
    expect named_in(attempt(chitra, some_judges, [certain]))
      == ["reversed_all: {quoted} / some poets are judges"]

    all_judges = published(
      tara,
      asking_with_members("{chain}, all readers judges", "all readers poets, all teachers poets"),
    )
    expect named_in(attempt(chitra, all_judges, [certain, certain])) == [
      "reversed_all: {quoted} / all readers are poets",
      "reversed_all: all poets are teachers / all teachers are poets",
    ]
  })
}

test "a possibility is published, posed and graded" {
  with_server(() => {
    (tara, chitra) = (join("tara", :tutor), join("chitra", :candidate))
    var question = Question {
      ..asking_with_members(
        "all poets teachers, no teachers judges, some teachers singers",
        "all a b",
      ),
      conclusions: [
        concluded("maybe all poets singers", :undecided),
        concluded("maybe some poets judges", :impossible),
        concluded("maybe some poets teachers", :certain),
      ],
    }

    refused = tara.post("/questions/{draft(tara, question)}/publish", "")
    expect refused.status() == 409 and refused.text_at("code") == "wrong_key"
    question.conclusions[0].key = :certain
    id = published(tara, question)
    expect chitra.get("/practice/{id}").json_at("conclusions.0")
      == `{"number":1,"text":"all poets being singers is a possibility",`
        + `"statement":{"form":"all","subject":"poets","predicate":"singers"},"is_possibility":true}`

    marked = attempt(chitra, id, [undecided, certain, certain])
    expect (marked.int_at("score"), marked.int_at("out_of")) == (1, 3)
    expect named_in(marked) == [
      "missed_possibility:  / all poets being singers is a possibility",
      "opposite: all poets are teachers, no teachers are judges / some poets are judges",
    ]
    expect marked.json_at("feedback.0.explanation.example")
      == `[{"member_of":["teachers","singers","poets"],"not_member_of":["judges"]},`
        + `{"member_of":["judges"],"not_member_of":["poets","teachers","singers"]}]`
  })
}

// ## By option

test "a chosen option is scored, its mistakes are counted, and it reads again as it first did" {
  with_server(() => {
    (tara, chitra) = (join("tara", :tutor), join("chitra", :candidate))
    id = published(tara, either_or())
    marked = [
      choose(chitra, id, 3),
      choose(chitra, id, 4),
      choose(chitra, id, 1),
      attempt(chitra, id, [undecided, undecided]),
    ]
    expect marked.map(each => outcome_of(each))
      == ["1 of 1", "0 of 1, missed_either on 1", "0 of 1, joined_two_somes on 1", "2 of 2"]
    expect (marked[1].int_at("option"), marked[1].int_at("right_option")) == (4, 3)
    expect marked[1].json_at("pairs") == tara.get("/questions/{id}").json_at("review.pairs")
    expect marked[1].text_at("feedback.1.explanation.statement") == "no judges are poets"
    expect named_in(marked[1])
      == ["missed_either:  / either some poets are judges or no judges are poets"]
    expect not marked[3].body.contains("option") and not marked[3].body.contains("pairs")

    kinds = tara.get("/mistakes")
    expect [tally_at(kinds, 0), tally_at(kinds, 1)]
      == [("joined_two_somes", 1, 1, 1), ("missed_either", 1, 1, 1)]
    check_reports(tara, "", marked.flat_map(each => mistakes_told(each, :first)))
    for each in marked {
      expect chitra.get("/attempts/{each.int_at("id")}").body == each.body
    }
  })
}

test "a false pair has a counterexample to both of its conclusions, if one exists" {
  with_server(() => {
    (tara, chitra) = (join("tara", :tutor), join("chitra", :candidate))
    contraries =
      offering(asking_with_members(two_somes, "all poets judges, no poets judges"), five(), 4)
    marked = choose(chitra, published(tara, contraries), 3)
    expect outcome_of(marked) == "0 of 1, false_either on 1"
    world = json.decode<List<Imaginary>>(marked.json_at("feedback.0.mistake.counterexample"))
      .map(one => one.member_of)
    expect all_said("{two_somes}, some poets judges, some_not poets judges")
      .all(each => holds(each, world))
    expect chitra.get("/attempts/1").body == marked.body

    apart = offering(
      asking_with_members("all poets teachers", "some teachers judges, no poets judges"),
      five(),
      4,
    )
    unbroken = choose(chitra, published(tara, apart), 3)
    expect outcome_of(unbroken) == "0 of 1, false_either on 1"
    expect not unbroken.json_at("feedback.0.mistake").contains("counterexample")
  })
}

test "a misjudged conclusion comes before its pair, and none of these gets no mistake" {
  with_server(() => {
    (tara, chitra) = (join("tara", :tutor), join("chitra", :candidate))
    id = published(tara, with_possibility())
    expect [1, 2, 3, 4].map(option => outcome_of(choose(chitra, id, option)))
      == ["0 of 1, missed_either on 2", "0 of 1, missed_possibility on 1", "1 of 1", "0 of 1"]

    chain = asking_with_members(
      "all poets teachers, all teachers readers",
      "all poets readers, some_not poets readers",
    )
    expect outcome_of(choose(chitra, published(tara, offering(chain, five(), 1)), 3))
      == "0 of 1, missed_chain on 1"
  })
}

// ## Retries and races

test "a retry isn't counted twice, even if a reply is lost" {
  with_server(() => {
    tara = join("tara", :tutor)
    id = published(tara, asking("all a b", "all b a"))
    chitra = join("chitra", :candidate).with_header("idempotency-key", "k")
    _ = simulate(only: [:lost_reply], () => attempt(chitra, id, [certain]))
    expect attempt(chitra, id, [certain]).status() == 201
    expect chitra.get("/attempts").int_at("items.size") == 1
    expect tally_at(tara.get("/mistakes"), 0) == ("reversed_all", 1, 1, 1)
  })
}

test "candidates who answer at once are each counted" {
  with_server(() => {
    tara = join("tara", :tutor)
    id = published(tara, asking("all a b", "all b a"))
    candidates = [join("chitra", :candidate), join("chand", :candidate)]
    statuses = simulate(
      only: [],
      () => tasks.map_index(3, i => attempt(candidates[i % 2], id, [certain]).status()),
    )
    expect statuses == [201, 201, 201]
    expect tally_at(tara.get("/mistakes"), 0) == ("reversed_all", 2, 3, 3)
    expect results_of(tara, id) == `{"candidates":2,"full_marks":0}`
  })
}
