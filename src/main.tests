// These tests run the real server beside an empty database, on a simulated network and clock.
import json
import sql
import tasks
import server/access_test { Customer }
import server/request_search
import server/scenarios { anonymous, kill, start }
import server/two_worlds
import ./answers { Answer, Step }
import ./explanations { Imaginary }
import ./feedback { Feedback }
import ./helpers { all_said, asking, asking_with_members, concluded, five, holds, offering, said }
import ./mistakes { Mistake }
import ./questions { Conclusion, Question }
import ./scenes/support/clients {
  admin, attempt, choose, draft, join, outcome_of, published, results_of,
}
import ./scenes/support/direct_sql { is_accepted, is_published_by_sql }
import ./scenes/support/samples {
  certain, either_or, poets, two_somes, undecided, with_possibility,
}
import ./scenes/support/sittings { Place, Sittings }
import ./scenes/support/told {
  Told, check_reports, mistakes_told, named_in, save_old_attempt, tally_at, was_told,
}
import ./statements { Verdict }

with main

test "candidates see published questions only, and without their keys" {
  with_server(() => {
    (tara, chitra) = (join("tara", :tutor), join("chitra", :candidate))
    hidden = draft(tara, asking("all a b", "all b a"))
    id = published(tara, asking("all poets teachers", "all teachers poets"))
    expect chitra.get("/practice").int_at("items.size") == 1
    expect chitra.get("/practice/{id}").text_at("conclusions.0.text") == "all teachers are poets"
    for path in ["/practice", "/practice/{id}"] {
      expect not chitra.get(path).contains("undecided")
    }

    expect chitra.get("/questions/{id}").status() == 403
    expect chitra.get("/practice/{hidden}").status() == 404
    expect attempt(chitra, hidden, [undecided]).status() == 404
    expect attempt(tara, id, [undecided]).status() == 403
  })
}

test "a candidate is sent the question's words and results, and nothing more" {
  with_server(() => {
    id = published(join("tara", :tutor), asking("all a b", "some_not a b", :impossible))
    chitra = join("chitra", :candidate)
    posed = `{"id":1,"title":"Practice","groups_have_members":false,`
      + `"statements":[{"number":1,"text":"all a are b","statement":{"form":"all","subject":"a","predicate":"b"}}],`
      + `"conclusions":[{"number":1,"text":"some a are not b","statement":{"form":"some_not","subject":"a","predicate":"b"}}],`
      + `"results":{"candidates":0,"full_marks":0}}`
    expect chitra.get("/practice/{id}").body == posed
    expect chitra.get("/practice").json_at("items") == "[{posed}]"
  })
}

// A question has only one right key, so two that differ in nothing else can't both be published
// while the database checks them.
fn with_any_key_allowed(scene: fn()) {
  setup: [Sql; 1] = ["alter table question drop constraint only_fit_questions_are_published"]
  with_server_after(setup, scene)
}

test "no reply to a candidate depends on a published question's key" {
  set_time_limit(5m)
  other_key = each(Verdict.certain, :impossible)
  two_worlds.run(with_any_key_allowed, worlds => {
    (tara, chitra) = (join("tara", :tutor), join("chitra", :candidate))
    save = "/questions/{draft(tara, asking("all a b", "all a b"))}"
    _ = worlds.secretly_either(
      owner: tara,
      outsiders: [chitra, anonymous()],
      () => tara.put(save, json.encode(asking("all a b", "all b a", :undecided))),
      () => tara.put(save, json.encode(asking("all a b", "all b a", other_key))),
    )

    expect is_published_by_sql(1)

    for verdict in Verdict.all {
      answer = Answer { verdict }
      expect attempt(chitra, 1, [answer, answer]).status() == 400
      for step in [
        Step { from: [2], statement: said("all b a") },
        Step { from: [1], statement: said("all z a") },
      ] {
        expect attempt(chitra, 1, [Answer { verdict, steps: [step] }]).status() == 400
      }
    }

    worlds.also_get(["/practice?limit=1"])
  })
}

test "no reply to anyone else depends on what a draft says" {
  set_time_limit(5m)
  two_worlds.run(with_server, worlds => {
    (tara, tariq, chitra) =
      (join("tara", :tutor), join("tariq", :tutor), join("chitra", :candidate))
    _ = attempt(chitra, published(tariq, asking("all a b", "all b a")), [certain])
    saved = worlds.secretly_either(
      owner: tara,
      outsiders: [tariq, chitra, anonymous()],
      () => tara.post("/questions", poets),
      () => tara.post(
        "/questions",
        json.encode(asking("all a b, some_not a b", "no a b", :certain)),
      ),
    )

    for outsider in [tariq, chitra, anonymous()] {
      _ = outsider.put("/questions/{saved.int_at("id")}", poets)
    }
  })
}

// The results do say whether a first attempt got full marks.
test "no reply to another candidate or tutor depends on a candidate's retry, or how they went wrong" {
  set_time_limit(5m)
  is_retry = each(false, true)
  two_worlds.run(with_server, worlds => {
    (tara, tariq) = (join("tara", :tutor), join("tariq", :tutor))
    (chitra, chand) = (join("chitra", :candidate), join("chand", :candidate))
    id = published(tara, asking("all a b", "all b a"))
    if is_retry { expect attempt(chitra, id, [certain]).status() == 201 }
    other = if is_retry { undecided } else { Answer { verdict: :impossible } }
    _ = worlds.secretly_either(
      owner: chitra,
      outsiders: [chand, tariq, anonymous()],
      () => attempt(chitra, id, [certain]),
      () => attempt(chitra, id, [other]),
    )

    expect attempt(chand, id, [certain]).status() == 201
    _ = attempt(chand, published(tariq, asking("all a b", "all b a")), [certain])
    for outsider in [chand, tariq, anonymous()] { _ = outsider.put("/questions/{id}", poets) }
    worlds.also_get(["/mistakes?question_id={id}", "/mistakes/steps?question_id={id}"])
  })
}

test "a candidate is shown where their inference failed" {
  with_server(() => {
    var question = asking("all poets teachers, all teachers readers", "all poets readers", :certain)
    question.conclusions.push(Conclusion { statement: said("all teachers poets"), key: :undecided })
    id = published(join("tara", :tutor), question)
    chitra = join("chitra", :candidate)
    working = Answer {
      verdict: :certain,
      steps: [
        Step { from: [1, 2], statement: said("all poets readers") },
        Step { from: [3], statement: said("all readers poets") },
      ],
    }

    marked = attempt(chitra, id, [working, certain])
    expect marked.status() == 201 and (marked.int_at("score"), marked.int_at("out_of")) == (1, 2)
    expect marked.int_at("feedback.0.explanation.proof.size") == 6
    expect marked.int_at("feedback.0.mistake.step") == 2
    expect marked.json_at("feedback.0.mistake.is_inferred") == "false"
    expect marked.json_at("feedback.0.mistake.from") == `["all poets are readers"]`
    expect marked.json_at("feedback.0.mistake.explanation.counterexample")
      == `[{"member_of":["readers"],"not_member_of":["poets","teachers"]}]`
    expect marked.json_at("feedback.1.is_correct") == "false"
    expect marked.text_at("feedback.1.mistake.kind") == "reversed_all"
    expect marked.json_at("feedback.1.mistake.is_inferred") == "true"
    expect marked.json_at("feedback.1.explanation.counterexample")
      == `[{"member_of":["teachers","readers"],"not_member_of":["poets"]}]`
    expect not attempt(chitra, id, [certain, undecided]).contains("mistake")
  })
}

test "reading a chain backward is reversed_all, and quotes the chain in order" {
  with_server(() => {
    (tara, chitra) = (join("tara", :tutor), join("chitra", :candidate))
    id = published(
      tara,
      asking_with_members("all teachers readers, all poets teachers", "all readers poets"),
    )
    both = Answer {
      ..certain,
      steps: [Step { from: [1, 2], statement: said("all readers poets") }],
    }

    for answer in [certain, both] {
      expect named_in(attempt(chitra, id, [answer])) == [
        "reversed_all: all poets are teachers, all teachers are readers / all readers are poets",
      ]
    }

    one = Answer { ..certain, steps: [Step { from: [1], statement: said("all readers poets") }] }
    expect named_in(attempt(chitra, id, [one]))
      == ["unsupported: all teachers are readers / all readers are poets"]
  })
}

test "a reversed chain ranks after one reversed statement, and ahead of the other misreadings" {
  with_server(() => {
    (tara, chitra) = (join("tara", :tutor), join("chitra", :candidate))
    chain = "all poets teachers, all teachers readers"
    quoted = "all poets are teachers, all teachers are readers"
    some_judges =
      published(tara, asking_with_members("{chain}, some readers judges", "some poets judges"))
    expect named_in(attempt(chitra, some_judges, [certain]))
      == ["reversed_all: {quoted} / some poets are judges"]

    all_judges = published(
      tara,
      asking_with_members("{chain}, all readers judges", "all readers poets, all teachers poets"),
    )
    expect named_in(attempt(chitra, all_judges, [certain, certain])) == [
      "reversed_all: {quoted} / all readers are poets",
      "reversed_all: all poets are teachers / all teachers are poets",
    ]
  })
}

test "an attempt is its candidate's alone, and outlasts a restart and a withdrawal" {
  with_server(() => {
    (tara, chitra, chand) =
      (join("tara", :tutor), join("chitra", :candidate), join("chand", :candidate))
    id = published(tara, asking("all a b", "all b a"))
    marked = attempt(chitra, id, [certain])
    expect tara.post("/questions/{id}/withdraw", "").status() == 204
    kill()
    start([])
    path = "/attempts/{marked.int_at("id")}"
    expect chitra.get(path).body == marked.body
      and chitra.get("/attempts").int_at("items.size") == 1
    expect chand.get(path).status() == 404 and chand.get("/attempts").int_at("items.size") == 0
    expect attempt(chitra, id, [undecided]).status() == 404
  })
}

test "an attempt that doesn't fit its question is refused" {
  with_server(() => {
    id = published(join("tara", :tutor), asking("all a b", "all b a"))
    chitra = join("chitra", :candidate)
    own_line = Answer { verdict: :certain, steps: [Step { from: [2], statement: said("all b a") }] }
    stranger = Answer { verdict: :certain, steps: [Step { from: [1], statement: said("all z a") }] }
    expect attempt(chitra, id, []).text_at("code") == "answer_count"
    expect attempt(chitra, id, [certain, certain]).text_at("code") == "answer_count"
    expect attempt(chitra, id, [own_line]).text_at("code") == "unknown_line"
    expect attempt(chitra, id, [stranger]).text_at("code") == "unknown_group"
    expect chitra.get("/attempts").int_at("items.size") == 0
  })
}

test "a tutor sees which mistakes recur, led by those that the most candidates make" {
  with_server(() => {
    (tara, chitra, chand) =
      (join("tara", :tutor), join("chitra", :candidate), join("chand", :candidate))
    reversal = published(tara, asking("all a b", "all b a"))
    chain = published(tara, asking("all a b, all b c", "all a c", :certain))
    backward = Answer { verdict: :certain, steps: [Step { from: [1], statement: said("all B A") }] }
    _ = attempt(chitra, reversal, [certain])
    _ = attempt(chand, reversal, [backward])
    _ = attempt(chand, reversal, [undecided])
    _ = attempt(chand, chain, [backward])
    for _ in 0..4 { _ = attempt(chitra, chain, [undecided]) }

    kinds = tara.get("/mistakes")
    expect kinds.int_at("items.size") == 2
    expect tally_at(kinds, 0) == ("reversed_all", 2, 3, 1)
    expect tally_at(kinds, 1) == ("missed_chain", 1, 4, 4)
    expect tally_at(tara.get("/mistakes?question_id={chain}"), 1) == ("reversed_all", 1, 1, 0)

    first = tara.get("/mistakes/steps?limit=1")
    expect first.json_at("items")
      == `[{"question_id":1,"kind":"reversed_all","from":["all a are b"],"to":"all b are a","candidates":2,"times":2,"times_inferred":1}]`
    rest = tara.get("/mistakes/steps?after={first.text_at("next")}")
    expect rest.int_at("items.size") == 2 and tally_at(rest, 0) == ("missed_chain", 1, 4, 4)
    expect tara.get("/mistakes/steps?kind=missed_chain").int_at("items.size") == 1

    tariq = join("tariq", :tutor)
    for path in ["/mistakes", "/mistakes/steps", "/mistakes/steps?question_id={chain}"] {
      expect tariq.get(path).int_at("items.size") == 0 and chitra.get(path).status() == 403
    }
  })
}

// ## Possibilities

test "a possibility is published, posed and graded" {
  with_server(() => {
    (tara, chitra) = (join("tara", :tutor), join("chitra", :candidate))
    var question = Question {
      ..asking_with_members(
        "all poets teachers, no teachers judges, some teachers singers",
        "all a b",
      ),
      conclusions: [
        concluded("maybe all poets singers", :undecided),
        concluded("maybe some poets judges", :impossible),
        concluded("maybe some poets teachers", :certain),
      ],
    }

    refused = tara.post("/questions/{draft(tara, question)}/publish", "")
    expect refused.status() == 409 and refused.text_at("code") == "wrong_key"
    question.conclusions[0].key = :certain
    id = published(tara, question)
    expect chitra.get("/practice/{id}").json_at("conclusions.0")
      == `{"number":1,"text":"all poets being singers is a possibility",`
        + `"statement":{"form":"all","subject":"poets","predicate":"singers"},"is_possibility":true}`

    marked = attempt(chitra, id, [undecided, certain, certain])
    expect (marked.int_at("score"), marked.int_at("out_of")) == (1, 3)
    expect named_in(marked) == [
      "missed_possibility:  / all poets being singers is a possibility",
      "opposite: all poets are teachers, no teachers are judges / some poets are judges",
    ]
    expect marked.json_at("feedback.0.explanation.example")
      == `[{"member_of":["teachers","singers","poets"],"not_member_of":["judges"]},`
        + `{"member_of":["judges"],"not_member_of":["poets","teachers","singers"]}]`
  })
}

// ## Questions with options

test "a candidate is shown the options in the tutor's order, and nothing of which is right" {
  with_server(() => {
    (tara, chitra) = (join("tara", :tutor), join("chitra", :candidate))
    posed = chitra.get("/practice/{published(tara, either_or())}")
    expect posed.body.ends_with(
      `}}],"options":[{"number":1,"text":"only I follows"},{"number":2,"text":"only II follows"},`
        + `{"number":3,"text":"either I or II follows"},{"number":4,"text":"neither I nor II follows"},`
        + `{"number":5,"text":"both I and II follow"}],`
        + `"results":{"candidates":0,"full_marks":0,"chosen":[0,0,0,0,0]}}`
    )
    expect not ["key", "right", "pairs"].any(word => posed.body.contains("\"{word}"))
    expect chitra.get("/practice").json_at("items") == "[{posed.body}]"
    expect chitra.get("/practice/{published(tara, with_possibility())}").text_at("options.2.text")
      == "only I and either II or III follow"
  })
}

test "a chosen option is scored, its mistakes are counted, and it reads again as it first did" {
  with_server(() => {
    (tara, chitra) = (join("tara", :tutor), join("chitra", :candidate))
    id = published(tara, either_or())
    marked = [
      choose(chitra, id, 3),
      choose(chitra, id, 4),
      choose(chitra, id, 1),
      attempt(chitra, id, [undecided, undecided]),
    ]
    expect marked.map(each => outcome_of(each))
      == ["1 of 1", "0 of 1, missed_either on 1", "0 of 1, joined_two_somes on 1", "2 of 2"]
    expect (marked[1].int_at("option"), marked[1].int_at("right_option")) == (4, 3)
    expect marked[1].json_at("pairs") == tara.get("/questions/{id}").json_at("review.pairs")
    expect marked[1].text_at("feedback.1.explanation.statement") == "no judges are poets"
    expect named_in(marked[1])
      == ["missed_either:  / either some poets are judges or no judges are poets"]
    expect not marked[3].body.contains("option") and not marked[3].body.contains("pairs")

    kinds = tara.get("/mistakes")
    expect [tally_at(kinds, 0), tally_at(kinds, 1)]
      == [("joined_two_somes", 1, 1, 1), ("missed_either", 1, 1, 1)]
    check_reports(tara, "", marked.flat_map(each => mistakes_told(each, :first)))
    for each in marked {
      expect chitra.get("/attempts/{each.int_at("id")}").body == each.body
    }
  })
}

test "an attempt sends its answers or an option that the question has, and not both" {
  with_server(() => {
    (tara, chitra) = (join("tara", :tutor), join("chitra", :candidate))
    (id, plain) = (published(tara, either_or()), published(tara, asking("all a b", "all b a")))
    for refused in [choose(chitra, id, 6), choose(chitra, id, 0), choose(chitra, plain, 1)] {
      expect refused.status() == 400 and refused.text_at("code") == "unknown_option"
    }

    both = json.object().put("option", 3).put("answers", [undecided, undecided]).finish()
    for body in [both, `{"option":3,"answers":[]}`, `{}`] {
      expect chitra.post("/practice/{id}/attempts", body).status() == 400
    }

    expect chitra.post("/practice/{plain}/attempts", `{}`).body
      == `{"error":"answers: is needed","field":"answers"}`
    expect chitra.get("/attempts").int_at("items.size") == 0
  })
}

test "a false pair has a counterexample to both of its conclusions, if one exists" {
  with_server(() => {
    (tara, chitra) = (join("tara", :tutor), join("chitra", :candidate))
    contraries =
      offering(asking_with_members(two_somes, "all poets judges, no poets judges"), five(), 4)
    marked = choose(chitra, published(tara, contraries), 3)
    expect outcome_of(marked) == "0 of 1, false_either on 1"
    world = json.decode<List<Imaginary>>(marked.json_at("feedback.0.mistake.counterexample"))
      .map(one => one.member_of)
    expect all_said("{two_somes}, some poets judges, some_not poets judges")
      .all(each => holds(each, world))
    expect chitra.get("/attempts/1").body == marked.body

    apart = offering(
      asking_with_members("all poets teachers", "some teachers judges, no poets judges"),
      five(),
      4,
    )
    unbroken = choose(chitra, published(tara, apart), 3)
    expect outcome_of(unbroken) == "0 of 1, false_either on 1"
    expect not unbroken.json_at("feedback.0.mistake").contains("counterexample")
  })
}

test "a misjudged conclusion comes before its pair, and none of these gets no mistake" {
  with_server(() => {
    (tara, chitra) = (join("tara", :tutor), join("chitra", :candidate))
    id = published(tara, with_possibility())
    expect [1, 2, 3, 4].map(option => outcome_of(choose(chitra, id, option)))
      == ["0 of 1, missed_either on 2", "0 of 1, missed_possibility on 1", "1 of 1", "0 of 1"]

    chain = asking_with_members(
      "all poets teachers, all teachers readers",
      "all poets readers, some_not poets readers",
    )
    expect outcome_of(choose(chitra, published(tara, offering(chain, five(), 1)), 3))
      == "0 of 1, missed_chain on 1"
  })
}

test "no reply to a candidate depends on a published question's key option" {
  set_time_limit(5m)
  two_worlds.run(with_any_key_allowed, worlds => {
    (tara, chitra) = (join("tara", :tutor), join("chitra", :candidate))
    save = "/questions/{draft(tara, either_or())}"
    _ = worlds.secretly_either(
      owner: tara,
      outsiders: [chitra, anonymous()],
      () => tara.put(save, json.encode(either_or(key_option: 3))),
      () => tara.put(save, json.encode(either_or(key_option: 4))),
    )

    expect is_published_by_sql(1)

    expect choose(chitra, 1, 6).status() == 400 and choose(chitra, 1, 4).int_at("score") == 0
    for outsider in [chitra, anonymous()] { _ = outsider.put(save, poets) }
    worlds.also_get(["/practice?limit=1"])
  })
}

// ## The reports, against a count of the feedback that candidates were given

test "the reports count just the mistakes that candidates were told of" (sittings: Sittings) {
  set_time_limit(2m)
  with_server(() => {
    (tara, tariq) = (join("tara", :tutor), join("tariq", :tutor))
    candidates = Place.all.map(place => join(place.name, :candidate))
    var question = asking("all a b, all b c", "all a c", :certain)
    question.conclusions.push(Conclusion { statement: said("all b a"), key: :undecided })
    ids = [tara, tara, tariq].map(tutor => published(tutor, question))

    var told = List<Told>()
    for at, sitting in sittings {
      candidate = candidates[Int(sitting.candidate)].with_header("idempotency-key", "{at}")
      (id, sent) = (ids[Int(sitting.question)], sitting.choices.map(choice => choice.answer()))
      marked = attempt(candidate, id, sent)
      if sitting.is_sent_twice {
        expect attempt(candidate, id, sent).status() == marked.status()
      }

      if sitting.choices.any(choice => choice.working == :unreadable) {
        expect marked.status() == 400
        continue
      }

      expect marked.int_at("score")
        == [0, 1].count(n => sent[n].verdict == question.conclusions[n].key)
      told.append(mistakes_told(marked, sitting.candidate))
    }

    expect tara.post("/questions/{ids[0]}/withdraw", "").status() == 204
    taras = told.filter(one => one.question_id != ids[2])
    check_reports(tara, "", taras)
    check_reports(tariq, "", told.filter(one => one.question_id == ids[2]))
    check_reports(tara, "kind=reversed_all", taras.filter(one => one.kind == "reversed_all"))
    for id in ids {
      check_reports(tara, "question_id={id}", taras.filter(one => one.question_id == id))
    }
  })
}

// ## Attempts that an earlier build saved

test "an old attempt quotes the lines that were counted for it" {
  with_server(() => {
    (tara, first) = (join("tara", :tutor), join("first", :candidate))
    _ = published(tara, asking("no judges poets, all poets teachers", "some poets teachers"))
    told = was_told("assumed_members", ["no judges are poets"], "some poets are teachers")
    save_old_attempt(`{"verdict":"certain","steps":[]}`, told)
    expect mistakes_told(first.get("/attempts/1"), :first) == [told]
    check_reports(tara, "", [told])
  })
}

test "a reversed chain that was counted as unsupported stays so" {
  with_server(() => {
    (tara, first) = (join("tara", :tutor), join("first", :candidate))
    id = published(
      tara,
      asking_with_members("all teachers readers, all poets teachers", "all readers poets"),
    )
    lines: List<Text> = ["all teachers are readers", "all poets are teachers"]
    earlier = was_told("unsupported", lines, "all readers are poets")
    save_old_attempt(`{"verdict":"certain","steps":[]}`, earlier)
    later = was_told("reversed_all", lines.reversed(), "all readers are poets")
    expect mistakes_told(attempt(first, id, [certain]), :first) == [later]

    again = first.get("/attempts/1")
    expect mistakes_told(again, :first) == [earlier]
    expect again.text_at("feedback.0.mistake.advice") == Mistake.unsupported.advice
    check_reports(tara, "", [earlier, later])
  })
}

// Every kind that a build has ever stored. Add to these, and never remove or rename one.
const stored_kinds: List<Text> = [
  "assumed_members", "reversed_all", "joined_two_somes", "joined_two_negatives",
  "reversed_some_not", "some_as_only_some", "some_as_all", "unproved_as_false", "unsupported",
  "opposite", "wrong_lines", "missed_chain", "overlooked_members", "missed_possibility",
  "missed_either", "false_either",
]

// Changes the record of an answer to what a build that named its mistake in another way would have
// left, and its feedback to what that build would have said.
fn rename_mistake(attempt_id: Int, conclusion: Int, edit given: Feedback, kind: Str) {
  edit shown = given.mistake else return
  shown.kind = Mistake.from_name(kind) else panic("a kind that was stored can't be read")
  shown.advice = shown.kind.advice
  shown.from = ["all z are y"] + shown.from.reversed()
  shown.to = "it follows that {shown.to}"
  expect is_accepted("""
    update mistake set kind = {kind}, from_lines = {shown.from}::text[], to_line = {shown.to}
    where attempt_id = {attempt_id} and conclusion = {conclusion}
    """)
}

test "an attempt shows what the reports count, however the build that saved it named mistakes" (
  sittings: Sittings,
) {
  set_time_limit(2m)
  expect Mistake.all.all(kind => stored_kinds.has(kind.name))
  with_server(() => {
    tara = join("tara", :tutor)
    candidates = Place.all.map(place => join(place.name, :candidate))
    var question = asking("all a b, all b c", "all a c", :certain)
    question.conclusions.push(Conclusion { statement: said("all b a"), key: :undecided })
    id = published(tara, question)

    var told = List<Told>()
    for sitting in sittings {
      if sitting.choices.any(choice => choice.working == :unreadable) { continue }
      candidate = candidates[Int(sitting.candidate)]
      marked = attempt(candidate, id, sitting.choices.map(choice => choice.answer()))
      var expected = json.decode<List<Feedback>>(marked.json_at("feedback"))
      for at in 0..2 {
        kind = stored_kinds[(told.size + at) % stored_kinds.size]
        rename_mistake(marked.int_at("id"), at + 1, edit expected[at], kind)
      }

      again = candidate.get("/attempts/{marked.int_at("id")}")
      expect again.json_at("feedback") == json.encode(expected)
      told.append(mistakes_told(again, sitting.candidate))
    }

    check_reports(tara, "", told)
  })
}

test "an answer is shown a mistake just if one was counted for it" {
  with_server(() => {
    (tara, first) = (join("tara", :tutor), join("first", :candidate))
    var question = asking("all a b", "all b a")
    question.conclusions.push(Conclusion { statement: said("all a b"), key: :certain })
    _ = attempt(first, published(tara, question), [certain, certain])
    expect is_accepted("update mistake set conclusion = 2")

    again = json.decode<List<Feedback>>(first.get("/attempts/1").json_at("feedback"))
    expect again.map(given => given.mistake?.kind) == [none, :reversed_all]
  })
}

// ## Results

fn poets_and_teachers() -> Question {
  var question = asking_with_members("all poets teachers", "some teachers poets", :certain)
  question.conclusions.push(concluded("all teachers poets"))
  question
}

test "a question's results count each candidate's first attempt, by its score" {
  with_server(() => {
    tara = join("tara", :tutor)
    (a, b, c) = (join("a", :candidate), join("b", :candidate), join("c", :candidate))
    id = published(tara, poets_and_teachers())
    expect results_of(a, id) == `{"candidates":0,"full_marks":0}`

    _ = attempt(a, id, [certain, undecided])
    _ = attempt(b, id, [certain, certain])
    expect results_of(c, id) == `{"candidates":2,"full_marks":1}`
    expect outcome_of(attempt(b, id, [certain, undecided])) == "2 of 2"
    expect results_of(c, id) == `{"candidates":2,"full_marks":1}`

    unsound = Answer {
      ..undecided,
      steps: [Step { from: [1], statement: said("all teachers poets") }],
    }

    expect outcome_of(attempt(c, id, [certain, unsound])) == "2 of 2, reversed_all on 2"
    expect results_of(c, id) == `{"candidates":3,"full_marks":2}`
  })
}

test "the results count the options that were chosen first, and outlast a withdrawal" {
  with_server(() => {
    tara = join("tara", :tutor)
    (a, b) = (join("a", :candidate), join("b", :candidate))
    (c, d) = (join("c", :candidate), join("d", :candidate))
    (plain, id) = (published(tara, poets_and_teachers()), published(tara, either_or()))
    expect results_of(tara, id) == `{"candidates":0,"full_marks":0,"chosen":[0,0,0,0,0]}`
    for (candidate, second) in [(a, undecided), (b, certain), (c, undecided)] {
      expect attempt(candidate, plain, [certain, second]).status() == 201
    }

    for (candidate, option) in [(a, 3), (b, 4), (c, 4), (b, 3), (a, 1)] {
      expect choose(candidate, id, option).status() == 201
    }

    of_three = `{"candidates":3,"full_marks":1,"chosen":[0,0,1,2,0]}`
    expect results_of(tara, id) == of_three and results_of(b, id) == of_three
    expect choose(d, id, 6).status() == 400 and results_of(tara, id) == of_three

    expect attempt(d, id, [undecided, undecided]).status() == 201
    expect choose(d, id, 1).status() == 201
    of_four = `{"candidates":4,"full_marks":2,"chosen":[0,0,1,2,0]}`
    expect results_of(tara, id) == of_four and results_of(d, id) == of_four

    for action in ["withdraw", "publish"] {
      expect tara.post("/questions/{id}/{action}", "").status() == 204
    }

    expect results_of(tara, id) == of_four and results_of(a, id) == of_four
    expect results_of(a, plain) == `{"candidates":3,"full_marks":2}`
  })
}

test "a candidate is shown others' choices only after attempting that question" {
  with_server(() => {
    (tara, chitra, chand) =
      (join("tara", :tutor), join("chitra", :candidate), join("chand", :candidate))
    (id, other) = (published(tara, either_or()), published(tara, either_or()))
    expect choose(chand, id, 3).status() == 201
    expect choose(chitra, other, 3).status() == 201 and choose(chitra, id, 6).status() == 400
    expect results_of(chitra, id) == `{"candidates":1,"full_marks":1}`
    for reader in [chand, tara, join("tariq", :tutor), admin()] {
      expect results_of(reader, id) == `{"candidates":1,"full_marks":1,"chosen":[0,0,1,0,0]}`
    }

    expect attempt(chitra, id, [certain, undecided]).status() == 201
    expect results_of(chitra, id) == `{"candidates":2,"full_marks":1,"chosen":[0,0,1,0,0]}`
  })
}

// If they could tell which options are wrong, they could tell which is right.
test "no reply to a candidate who hasn't answered depends on which wrong option was chosen" {
  set_time_limit(5m)
  two_worlds.run(with_server, except: ["POST /practice/:id/attempts"], worlds => {
    (tara, chitra, chand) =
      (join("tara", :tutor), join("chitra", :candidate), join("chand", :candidate))
    id = published(tara, either_or())
    _ = worlds.secretly_either(
      owner: chitra,
      outsiders: [chand, anonymous()],
      () => choose(chitra, id, 1),
      () => choose(chitra, id, 4),
    )

    expect choose(chand, id, 6).status() == 400
    for outsider in [chand, anonymous()] { _ = outsider.put("/questions/{id}", poets) }
    worlds.also_get(["/practice?limit=1"])
  })
}

// Option 6 is refused, as is any option on the first question, which has none.
type OptionNumber = Int where 1 <= it <= 6
type Sent = option(OptionNumber) | verdicts(Bool, Bool)
data Try { candidate: Place, question: Place, sent: Sent }
type Tries = List<Try> where 8 <= it.size <= 20

fn Try.is_taken(self) -> Bool {
  @sent is not :option(6) and (@question != :first or @sent is :verdicts(_, _))
}

// Works out a question's results from what was sent, by the rules in README.md.
fn expected_results(tries: [Try], question: Place, reader: Place?) -> Text {
  var firsts = List<Try>()
  for one in tries {
    is_retry = firsts.any(first => first.candidate == one.candidate)
    if one.question == question and one.is_taken() and not is_retry { firsts.push(one) }
  }

  full_marks = firsts.count(first => first.sent is :option(3) | :verdicts(true, true))
  chosen: List<Int> =
    List.filled_by(5, at => firsts.count(first => first.sent is :option(n) and n == at + 1))
  may_see = reader is none or firsts.any(first => first.candidate == reader) or chosen.sum() == 0
  counts = json.object().put("candidates", firsts.size).put("full_marks", full_marks)
  if question != :first and may_see {
    counts.put("chosen", chosen).finish()
  } else {
    counts.finish()
  }
}

test "after every attempt, the results are a count of the first ones" (tries: Tries) {
  set_time_limit(2m)
  with_server(() => {
    tara = join("tara", :tutor)
    candidates = Place.all.map(place => join(place.name, :candidate))
    plain = asking_with_members(two_somes, "some poets judges, no judges poets")
    ids = [plain, either_or(), either_or()].map(question => published(tara, question))
    for at, one in tries {
      (candidate, id) = (candidates[Int(one.candidate)], ids[Int(one.question)])
      marked = match one.sent {
        :option(number) => choose(candidate, id, number)
        :verdicts(first, second) => attempt(
          candidate,
          id,
          [first, second].map(is_right => if is_right { undecided } else { certain }).list(),
        )
      }

      expect marked.status() == if one.is_taken() { 201 } else { 400 }
      for reader in [none, some(Place.first), some(Place.second)] {
        page = (if reader is some(place) { candidates[Int(place)] } else { tara }).get("/practice")
        for question in Place.all {
          expect page.json_at("items.{Int(question)}.results")
            == expected_results(tries[..at + 1], question, reader)
        }
      }
    }
  })
}

test "results include an earlier build's attempts, and the first is the one with the lowest id" {
  with_server(() => {
    (tara, first) = (join("tara", :tutor), join("first", :candidate))
    id = published(tara, asking("all a b", "all b a"))
    save_old_attempt(
      `{"verdict":"certain"}`,
      was_told("reversed_all", ["all a are b"], "all b are a"),
    )
    expect results_of(tara, id) == `{"candidates":1,"full_marks":0}`

    expect attempt(first, id, [undecided]).int_at("score") == 1
    expect is_accepted("update attempt set created_at = now() + interval '1 day' where id = 1")

    expect results_of(tara, id) == `{"candidates":1,"full_marks":0}`
  })
}

test "no reply to anyone else depends on which candidate made an attempt" {
  set_time_limit(5m)
  two_worlds.run(with_server, worlds => {
    (tara, chitra) = (join("tara", :tutor), join("chitra", :candidate))
    (chand, charu) = (join("chand", :candidate), join("charu", :candidate))
    id = published(tara, either_or())
    expect choose(charu, id, 3).status() == 201
    _ = worlds.secretly_either(
      owner: chitra,
      outsiders: [tara, charu, anonymous()],
      () => choose(chitra, id, 4),
      () => choose(chand, id, 4),
    )

    for outsider in [tara, charu, anonymous()] { _ = outsider.put("/questions/{id}", poets) }
    worlds.also_get(["/practice?limit=1"])
  })
}

// ## Retries, races, access and quotas

test "a retry isn't counted twice, even if a reply is lost" {
  with_server(() => {
    tara = join("tara", :tutor)
    id = published(tara, asking("all a b", "all b a"))
    chitra = join("chitra", :candidate).with_header("idempotency-key", "k")
    _ = simulate(only: [:lost_reply], () => attempt(chitra, id, [certain]))
    expect attempt(chitra, id, [certain]).status() == 201
    expect chitra.get("/attempts").int_at("items.size") == 1
    expect tally_at(tara.get("/mistakes"), 0) == ("reversed_all", 1, 1, 1)
  })
}

test "candidates who answer at once are each counted" {
  with_server(() => {
    tara = join("tara", :tutor)
    id = published(tara, asking("all a b", "all b a"))
    candidates = [join("chitra", :candidate), join("chand", :candidate)]
    statuses = simulate(
      only: [],
      () => tasks.map_index(3, i => attempt(candidates[i % 2], id, [certain]).status()),
    )
    expect statuses == [201, 201, 201]
    expect tally_at(tara.get("/mistakes"), 0) == ("reversed_all", 2, 3, 3)
    expect results_of(tara, id) == `{"candidates":2,"full_marks":0}`
  })
}

test "of the options that a candidate sends at once, just the one with the lowest id is counted" {
  with_server(() => {
    (tara, chitra) = (join("tara", :tutor), join("chitra", :candidate))
    id = published(tara, either_or())
    saved =
      simulate(only: [], () => tasks.map_index(2, i => choose(chitra, id, 3 + i).int_at("id")))
    expect results_of(tara, id)
      == if saved[0] < saved[1] {
        `{"candidates":1,"full_marks":1,"chosen":[0,0,1,0,0]}`
      } else {
        `{"candidates":1,"full_marks":0,"chosen":[0,0,0,1,0]}`
      }
  })
}

// A tutor with drafts and published questions, and a candidate who has answered those.
fn set_up_class(name: Str) -> Customer {
  (tutor, candidate) = (join("{name} tutor", :tutor), join("{name} candidate", :candidate))
  private = Question { ..asking("all a b", "all b a"), title: "{name}'s draft" }
  expect tutor.put("/questions/{draft(tutor, private)}", json.encode(private)).status() == 200
  paper = Question { ..with_possibility(), title: private.title }
  expect tutor.put("/questions/{draft(tutor, paper)}", json.encode(paper)).status() == 200
  id = published(tutor, asking("all a b", "all b a"))
  _ = attempt(candidate, id, [certain])
  _ = attempt(candidate, id, [Answer { verdict: :impossible }])
  _ = choose(candidate, published(tutor, with_possibility()), 2)
  for (reader, path) in [
    (tutor, "/questions"),
    (tutor, "/mistakes/steps"),
    (candidate, "/attempts"),
  ] {
    _ = reader.get("{path}?after={reader.get("{path}?limit=1").text_at("next")}")
  }

  Customer {
    people: [tutor, candidate],
    staff: [admin()],
    staff_only: ["/accounts/*"],
    refused: [(candidate, "/questions/*"), (candidate, "/mistakes/*")],
  }
}

// The test below knows a row by its id alone, and would take one class's account 3 for the other's
// question 3.
fn with_distinct_ids(scene: fn()) {
  setup: [Sql; 2] = [
    "alter sequence question_id_seq restart with 1001",
    "alter sequence attempt_id_seq restart with 2001",
  ]
  with_server_after(setup, scene)
}

// This finds each route by itself, and fails if one class can see or change another's data.
test "each route keeps tutors and candidates apart" {
  set_time_limit(5m)
  access_test.run(with_distinct_ids, set_up_class, [:shared("/practice/*")])
}

test "no request makes the server panic or answer 500" (seed: request_search.Seed) {
  set_time_limit(5m)
  request_search.run(with_distinct_ids, seed, set_up_class, requests: 200)
}

test "text that the database can't hold is refused" {
  with_server(() => {
    expect join("tara", :tutor).post("/questions", poets.replace("Poets", `Po\u0000ets`)).status()
      == 400
    expect admin().post("/accounts", `{"name": "a\u0000b", "role": "tutor"}`).status() == 400
  })
}
