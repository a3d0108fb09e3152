// These tests run the real server beside an empty database, on a simulated network and clock.
import json
import sql
import tasks
import server/access_test { Customer }
import server/request_search
import server/scenarios { anonymous }
import server/two_worlds
import ./answers { Answer, Step }
import ./feedback { Feedback }
import ./helpers { asking, asking_with_members, concluded, said }
import ./mistakes { Mistake }
import ./questions { Conclusion, Question }
import ./scenes/support/clients {
  admin, attempt, choose, draft, join, outcome_of, published, results_of,
}
import ./scenes/support/direct_sql { is_accepted, is_published_by_sql }
import ./scenes/support/samples {
  certain, either_or, poets, two_somes, undecided, with_possibility,
}
import ./scenes/support/sittings { Place, Sittings }
import ./scenes/support/told {
  Told, check_reports, mistakes_told, save_old_attempt, tally_at, was_told,
}
import ./statements { Verdict }

with main

// A question has only one right key, so two that differ in nothing else can't both be published
// while the database checks them.
fn with_any_key_allowed(scene: fn()) {
  setup: [Sql; 1] = ["alter table question drop constraint only_fit_questions_are_published"]
  with_server_after(setup, scene)
}

test "no reply to a candidate depends on a published question's key" {
  set_time_limit(5m)
  other_key = each(Verdict.certain, :impossible)
  two_worlds.run(with_any_key_allowed, worlds => {
    (tara, chitra) = (join("tara", :tutor), join("chitra", :candidate))
    save = "/questions/{draft(tara, asking("all a b", "all a b"))}"
    _ = worlds.secretly_either(
      owner: tara,
      outsiders: [chitra, anonymous()],
      () => tara.put(save, json.encode(asking("all a b", "all b a", :undecided))),
      () => tara.put(save, json.encode(asking("all a b", "all b a", other_key))),
    )

    expect is_published_by_sql(1)

    for verdict in Verdict.all {
      answer = Answer { verdict }
      expect attempt(chitra, 1, [answer, answer]).status() == 400
      for step in [
        Step { from: [2], statement: said("all b a") },
        Step { from: [1], statement: said("all z a") },
      ] {
        expect attempt(chitra, 1, [Answer { verdict, steps: [step] }]).status() == 400
      }
    }

    worlds.also_get(["/practice?limit=1"])
  })
}

test "no reply to anyone else depends on what a draft says" {
  set_time_limit(5m)
  two_worlds.run(with_server, worlds => {
    (tara, tariq, chitra) =
      (join("tara", :tutor), join("tariq", :tutor), join("chitra", :candidate))
    _ = attempt(chitra, published(tariq, asking("all a b", "all b a")), [certain])
    saved = worlds.secretly_either(
      owner: tara,
      outsiders: [tariq, chitra, anonymous()],
      () => tara.post("/questions", poets),
      () => tara.post(
        "/questions",
        json.encode(asking("all a b, some_not a b", "no a b", :certain)),
      ),
    )

    for outsider in [tariq, chitra, anonymous()] {
      _ = outsider.put("/questions/{saved.int_at("id")}", poets)
    }
  })
}

// The results do say whether a first attempt got full marks.
test "no reply to another candidate or tutor depends on a candidate's retry, or how they went wrong" {
  set_time_limit(5m)
  is_retry = each(false, true)
  two_worlds.run(with_server, worlds => {
    (tara, tariq) = (join("tara", :tutor), join("tariq", :tutor))
    (chitra, chand) = (join("chitra", :candidate), join("chand", :candidate))
    id = published(tara, asking("all a b", "all b a"))
    if is_retry { expect attempt(chitra, id, [certain]).status() == 201 }
    other = if is_retry { undecided } else { Answer { verdict: :impossible } }
    _ = worlds.secretly_either(
      owner: chitra,
      outsiders: [chand, tariq, anonymous()],
      () => attempt(chitra, id, [certain]),
      () => attempt(chitra, id, [other]),
    )

    expect attempt(chand, id, [certain]).status() == 201
    _ = attempt(chand, published(tariq, asking("all a b", "all b a")), [certain])
    for outsider in [chand, tariq, anonymous()] { _ = outsider.put("/questions/{id}", poets) }
    worlds.also_get(["/mistakes?question_id={id}", "/mistakes/steps?question_id={id}"])
  })
}

test "a tutor sees which mistakes recur, led by those that the most candidates make" {
  with_server(() => {
    (tara, chitra, chand) =
      (join("tara", :tutor), join("chitra", :candidate), join("chand", :candidate))
    reversal = published(tara, asking("all a b", "all b a"))
    chain = published(tara, asking("all a b, all b c", "all a c", :certain))
    backward = Answer { verdict: :certain, steps: [Step { from: [1], statement: said("all B A") }] }
    _ = attempt(chitra, reversal, [certain])
    _ = attempt(chand, reversal, [backward])
    _ = attempt(chand, reversal, [undecided])
    _ = attempt(chand, chain, [backward])
    for _ in 0..4 { _ = attempt(chitra, chain, [undecided]) }

    kinds = tara.get("/mistakes")
    expect kinds.int_at("items.size") == 2
    expect tally_at(kinds, 0) == ("reversed_all", 2, 3, 1)
    expect tally_at(kinds, 1) == ("missed_chain", 1, 4, 4)
    expect tally_at(tara.get("/mistakes?question_id={chain}"), 1) == ("reversed_all", 1, 1, 0)

    first = tara.get("/mistakes/steps?limit=1")
    expect first.json_at("items")
      == `[{"question_id":1,"kind":"reversed_all","from":["all a are b"],"to":"all b are a","candidates":2,"times":2,"times_inferred":1}]`
    rest = tara.get("/mistakes/steps?after={first.text_at("next")}")
    expect rest.int_at("items.size") == 2 and tally_at(rest, 0) == ("missed_chain", 1, 4, 4)
    expect tara.get("/mistakes/steps?kind=missed_chain").int_at("items.size") == 1

    tariq = join("tariq", :tutor)
    for path in ["/mistakes", "/mistakes/steps", "/mistakes/steps?question_id={chain}"] {
      expect tariq.get(path).int_at("items.size") == 0 and chitra.get(path).status() == 403
    }
  })
}

// ## Questions with options

test "no reply to a candidate depends on a published question's key option" {
  set_time_limit(5m)
  two_worlds.run(with_any_key_allowed, worlds => {
    (tara, chitra) = (join("tara", :tutor), join("chitra", :candidate))
    save = "/questions/{draft(tara, either_or())}"
    _ = worlds.secretly_either(
      owner: tara,
      outsiders: [chitra, anonymous()],
      () => tara.put(save, json.encode(either_or(key_option: 3))),
      () => tara.put(save, json.encode(either_or(key_option: 4))),
    )

    expect is_published_by_sql(1)

    expect choose(chitra, 1, 6).status() == 400 and choose(chitra, 1, 4).int_at("score") == 0
    for outsider in [chitra, anonymous()] { _ = outsider.put(save, poets) }
    worlds.also_get(["/practice?limit=1"])
  })
}

// ## The reports, against a count of the feedback that candidates were given

test "the reports count just the mistakes that candidates were told of" (sittings: Sittings) {
  set_time_limit(2m)
  with_server(() => {
    (tara, tariq) = (join("tara", :tutor), join("tariq", :tutor))
    candidates = Place.all.map(place => join(place.name, :candidate))
    var question = asking("all a b, all b c", "all a c", :certain)
    question.conclusions.push(Conclusion { statement: said("all b a"), key: :undecided })
    ids = [tara, tara, tariq].map(tutor => published(tutor, question))

    var told = List<Told>()
    for at, sitting in sittings {
      candidate = candidates[Int(sitting.candidate)].with_header("idempotency-key", "{at}")
      (id, sent) = (ids[Int(sitting.question)], sitting.choices.map(choice => choice.answer()))
      marked = attempt(candidate, id, sent)
      if sitting.is_sent_twice {
        expect attempt(candidate, id, sent).status() == marked.status()
      }

      if sitting.choices.any(choice => choice.working == :unreadable) {
        expect marked.status() == 400
        continue
      }

      expect marked.int_at("score")
        == [0, 1].count(n => sent[n].verdict == question.conclusions[n].key)
      told.append(mistakes_told(marked, sitting.candidate))
    }

    expect tara.post("/questions/{ids[0]}/withdraw", "").status() == 204
    taras = told.filter(one => one.question_id != ids[2])
    check_reports(tara, "", taras)
    check_reports(tariq, "", told.filter(one => one.question_id == ids[2]))
    check_reports(tara, "kind=reversed_all", taras.filter(one => one.kind == "reversed_all"))
    for id in ids {
      check_reports(tara, "question_id={id}", taras.filter(one => one.question_id == id))
    }
  })
}

// ## Attempts that an earlier build saved

test "an old attempt quotes the lines that were counted for it" {
  with_server(() => {
    (tara, first) = (join("tara", :tutor), join("first", :candidate))
    _ = published(tara, asking("no judges poets, all poets teachers", "some poets teachers"))
    told = was_told("assumed_members", ["no judges are poets"], "some poets are teachers")
    save_old_attempt(`{"verdict":"certain","steps":[]}`, told)
    expect mistakes_told(first.get("/attempts/1"), :first) == [told]
    check_reports(tara, "", [told])
  })
}

test "a reversed chain that was counted as unsupported stays so" {
  with_server(() => {
    (tara, first) = (join("tara", :tutor), join("first", :candidate))
    id = published(
      tara,
      asking_with_members("all teachers readers, all poets teachers", "all readers poets"),
    )
    lines: List<Text> = ["all teachers are readers", "all poets are teachers"]
    earlier = was_told("unsupported", lines, "all readers are poets")
    save_old_attempt(`{"verdict":"certain","steps":[]}`, earlier)
    later = was_told("reversed_all", lines.reversed(), "all readers are poets")
    expect mistakes_told(attempt(first, id, [certain]), :first) == [later]

    again = first.get("/attempts/1")
    expect mistakes_told(again, :first) == [earlier]
    expect again.text_at("feedback.0.mistake.advice") == Mistake.unsupported.advice
    check_reports(tara, "", [earlier, later])
  })
}

// Every kind that a build has ever stored. Add to these, and never remove or rename one.
const stored_kinds: List<Text> = [
  "assumed_members", "reversed_all", "joined_two_somes", "joined_two_negatives",
  "reversed_some_not", "some_as_only_some", "some_as_all", "unproved_as_false", "unsupported",
  "opposite", "wrong_lines", "missed_chain", "overlooked_members", "missed_possibility",
  "missed_either", "false_either",
]

// Changes the record of an answer to what a build that named its mistake in another way would have
// left, and its feedback to what that build would have said.
fn rename_mistake(attempt_id: Int, conclusion: Int, edit given: Feedback, kind: Str) {
  edit shown = given.mistake else return
  shown.kind = Mistake.from_name(kind) else panic("a kind that was stored can't be read")
  shown.advice = shown.kind.advice
  shown.from = ["all z are y"] + shown.from.reversed()
  shown.to = "it follows that {shown.to}"
  expect is_accepted("""
    update mistake set kind = {kind}, from_lines = {shown.from}::text[], to_line = {shown.to}
    where attempt_id = {attempt_id} and conclusion = {conclusion}
    """)
}

test "an attempt shows what the reports count, however the build that saved it named mistakes" (
  sittings: Sittings,
) {
  set_time_limit(2m)
  expect Mistake.all.all(kind => stored_kinds.has(kind.name))
  with_server(() => {
    tara = join("tara", :tutor)
    candidates = Place.all.map(place => join(place.name, :candidate))
    var question = asking("all a b, all b c", "all a c", :certain)
    question.conclusions.push(Conclusion { statement: said("all b a"), key: :undecided })
    id = published(tara, question)

    var told = List<Told>()
    for sitting in sittings {
      if sitting.choices.any(choice => choice.working == :unreadable) { continue }
      candidate = candidates[Int(sitting.candidate)]
      marked = attempt(candidate, id, sitting.choices.map(choice => choice.answer()))
      var expected = json.decode<List<Feedback>>(marked.json_at("feedback"))
      for at in 0..2 {
        kind = stored_kinds[(told.size + at) % stored_kinds.size]
        rename_mistake(marked.int_at("id"), at + 1, edit expected[at], kind)
      }

      again = candidate.get("/attempts/{marked.int_at("id")}")
      expect again.json_at("feedback") == json.encode(expected)
      told.append(mistakes_told(again, sitting.candidate))
    }

    check_reports(tara, "", told)
  })
}

test "an answer is shown a mistake just if one was counted for it" {
  with_server(() => {
    (tara, first) = (join("tara", :tutor), join("first", :candidate))
    var question = asking("all a b", "all b a")
    question.conclusions.push(Conclusion { statement: said("all a b"), key: :certain })
    _ = attempt(first, published(tara, question), [certain, certain])
    expect is_accepted("update mistake set conclusion = 2")

    again = json.decode<List<Feedback>>(first.get("/attempts/1").json_at("feedback"))
    expect again.map(given => given.mistake?.kind) == [none, :reversed_all]
  })
}

// ## Results

fn poets_and_teachers() -> Question {
  var question = asking_with_members("all poets teachers", "some teachers poets", :certain)
  question.conclusions.push(concluded("all teachers poets"))
  question
}

test "a question's results count each candidate's first attempt, by its score" {
  with_server(() => {
    tara = join("tara", :tutor)
    (a, b, c) = (join("a", :candidate), join("b", :candidate), join("c", :candidate))
    id = published(tara, poets_and_teachers())
    expect results_of(a, id) == `{"candidates":0,"full_marks":0}`

    _ = attempt(a, id, [certain, undecided])
    _ = attempt(b, id, [certain, certain])
    expect results_of(c, id) == `{"candidates":2,"full_marks":1}`
    expect outcome_of(attempt(b, id, [certain, undecided])) == "2 of 2"
    expect results_of(c, id) == `{"candidates":2,"full_marks":1}`

    unsound = Answer {
      ..undecided,
      steps: [Step { from: [1], statement: said("all teachers poets") }],
    }

    expect outcome_of(attempt(c, id, [certain, unsound])) == "2 of 2, reversed_all on 2"
    expect results_of(c, id) == `{"candidates":3,"full_marks":2}`
  })
}

test "the results count the options that were chosen first, and outlast a withdrawal" {
  with_server(() => {
    tara = join("tara", :tutor)
    (a, b) = (join("a", :candidate), join("b", :candidate))
    (c, d) = (join("c", :candidate), join("d", :candidate))
    (plain, id) = (published(tara, poets_and_teachers()), published(tara, either_or()))
    expect results_of(tara, id) == `{"candidates":0,"full_marks":0,"chosen":[0,0,0,0,0]}`
    for (candidate, second) in [(a, undecided), (b, certain), (c, undecided)] {
      expect attempt(candidate, plain, [certain, second]).status() == 201
    }

    for (candidate, option) in [(a, 3), (b, 4), (c, 4), (b, 3), (a, 1)] {
      expect choose(candidate, id, option).status() == 201
    }

    of_three = `{"candidates":3,"full_marks":1,"chosen":[0,0,1,2,0]}`
    expect results_of(tara, id) == of_three and results_of(b, id) == of_three
    expect choose(d, id, 6).status() == 400 and results_of(tara, id) == of_three

    expect attempt(d, id, [undecided, undecided]).status() == 201
    expect choose(d, id, 1).status() == 201
    of_four = `{"candidates":4,"full_marks":2,"chosen":[0,0,1,2,0]}`
    expect results_of(tara, id) == of_four and results_of(d, id) == of_four

    for action in ["withdraw", "publish"] {
      expect tara.post("/questions/{id}/{action}", "").status() == 204
    }

    expect results_of(tara, id) == of_four and results_of(a, id) == of_four
    expect results_of(a, plain) == `{"candidates":3,"full_marks":2}`
  })
}

test "a candidate is shown others' choices only after attempting that question" {
  with_server(() => {
    (tara, chitra, chand) =
      (join("tara", :tutor), join("chitra", :candidate), join("chand", :candidate))
    (id, other) = (published(tara, either_or()), published(tara, either_or()))
    expect choose(chand, id, 3).status() == 201
    expect choose(chitra, other, 3).status() == 201 and choose(chitra, id, 6).status() == 400
    expect results_of(chitra, id) == `{"candidates":1,"full_marks":1}`
    for reader in [chand, tara, join("tariq", :tutor), admin()] {
      expect results_of(reader, id) == `{"candidates":1,"full_marks":1,"chosen":[0,0,1,0,0]}`
    }

    expect attempt(chitra, id, [certain, undecided]).status() == 201
    expect results_of(chitra, id) == `{"candidates":2,"full_marks":1,"chosen":[0,0,1,0,0]}`
  })
}

// If they could tell which options are wrong, they could tell which is right.
test "no reply to a candidate who hasn't answered depends on which wrong option was chosen" {
  set_time_limit(5m)
  two_worlds.run(with_server, except: ["POST /practice/:id/attempts"], worlds => {
    (tara, chitra, chand) =
      (join("tara", :tutor), join("chitra", :candidate), join("chand", :candidate))
    id = published(tara, either_or())
    _ = worlds.secretly_either(
      owner: chitra,
      outsiders: [chand, anonymous()],
      () => choose(chitra, id, 1),
      () => choose(chitra, id, 4),
    )

    expect choose(chand, id, 6).status() == 400
    for outsider in [chand, anonymous()] { _ = outsider.put("/questions/{id}", poets) }
    worlds.also_get(["/practice?limit=1"])
  })
}

// Option 6 is refused, as is any option on the first question, which has none.
type OptionNumber = Int where 1 <= it <= 6
type Sent = option(OptionNumber) | verdicts(Bool, Bool)
data Try { candidate: Place, question: Place, sent: Sent }
type Tries = List<Try> where 8 <= it.size <= 20

fn Try.is_taken(self) -> Bool {
  @sent is not :option(6) and (@question != :first or @sent is :verdicts(_, _))
}

// Works out a question's results from what was sent, by the rules in README.md.
fn expected_results(tries: [Try], question: Place, reader: Place?) -> Text {
  var firsts = List<Try>()
  for one in tries {
    is_retry = firsts.any(first => first.candidate == one.candidate)
    if one.question == question and one.is_taken() and not is_retry { firsts.push(one) }
  }

  full_marks = firsts.count(first => first.sent is :option(3) | :verdicts(true, true))
  chosen: List<Int> =
    List.filled_by(5, at => firsts.count(first => first.sent is :option(n) and n == at + 1))
  may_see = reader is none or firsts.any(first => first.candidate == reader) or chosen.sum() == 0
  counts = json.object().put("candidates", firsts.size).put("full_marks", full_marks)
  if question != :first and may_see {
    counts.put("chosen", chosen).finish()
  } else {
    counts.finish()
  }
}

test "after every attempt, the results are a count of the first ones" (tries: Tries) {
  set_time_limit(2m)
  with_server(() => {
    tara = join("tara", :tutor)
    candidates = Place.all.map(place => join(place.name, :candidate))
    plain = asking_with_members(two_somes, "some poets judges, no judges poets")
    ids = [plain, either_or(), either_or()].map(question => published(tara, question))
    for at, one in tries {
      (candidate, id) = (candidates[Int(one.candidate)], ids[Int(one.question)])
      marked = match one.sent {
        :option(number) => choose(candidate, id, number)
        :verdicts(first, second) => attempt(
          candidate,
          id,
          [first, second].map(is_right => if is_right { undecided } else { certain }).list(),
        )
      }

      expect marked.status() == if one.is_taken() { 201 } else { 400 }
      for reader in [none, some(Place.first), some(Place.second)] {
        page = (if reader is some(place) { candidates[Int(place)] } else { tara }).get("/practice")
        for question in Place.all {
          expect page.json_at("items.{Int(question)}.results")
            == expected_results(tries[..at + 1], question, reader)
        }
      }
    }
  })
}

test "results include an earlier build's attempts, and the first is the one with the lowest id" {
  with_server(() => {
    (tara, first) = (join("tara", :tutor), join("first", :candidate))
    id = published(tara, asking("all a b", "all b a"))
    save_old_attempt(
      `{"verdict":"certain"}`,
      was_told("reversed_all", ["all a are b"], "all b are a"),
    )
    expect results_of(tara, id) == `{"candidates":1,"full_marks":0}`

    expect attempt(first, id, [undecided]).int_at("score") == 1
    expect is_accepted("update attempt set created_at = now() + interval '1 day' where id = 1")

    expect results_of(tara, id) == `{"candidates":1,"full_marks":0}`
  })
}

test "no reply to anyone else depends on which candidate made an attempt" {
  set_time_limit(5m)
  two_worlds.run(with_server, worlds => {
    (tara, chitra) = (join("tara", :tutor), join("chitra", :candidate))
    (chand, charu) = (join("chand", :candidate), join("charu", :candidate))
    id = published(tara, either_or())
    expect choose(charu, id, 3).status() == 201
    _ = worlds.secretly_either(
      owner: chitra,
      outsiders: [tara, charu, anonymous()],
      () => choose(chitra, id, 4),
      () => choose(chand, id, 4),
    )

    for outsider in [tara, charu, anonymous()] { _ = outsider.put("/questions/{id}", poets) }
    worlds.also_get(["/practice?limit=1"])
  })
}

// ## Retries, races, access and quotas

test "of the options that a candidate sends at once, just the one with the lowest id is counted" {
  with_server(() => {
    (tara, chitra) = (join("tara", :tutor), join("chitra", :candidate))
    id = published(tara, either_or())
    saved =
      simulate(only: [], () => tasks.map_index(2, i => choose(chitra, id, 3 + i).int_at("id")))
    expect results_of(tara, id)
      == if saved[0] < saved[1] {
        `{"candidates":1,"full_marks":1,"chosen":[0,0,1,0,0]}`
      } else {
        `{"candidates":1,"full_marks":0,"chosen":[0,0,0,1,0]}`
      }
  })
}

// A tutor with drafts and published questions, and a candidate who has answered those.
fn set_up_class(name: Str) -> Customer {
  (tutor, candidate) = (join("{name} tutor", :tutor), join("{name} candidate", :candidate))
  private = Question { ..asking("all a b", "all b a"), title: "{name}'s draft" }
  expect tutor.put("/questions/{draft(tutor, private)}", json.encode(private)).status() == 200
  paper = Question { ..with_possibility(), title: private.title }
  expect tutor.put("/questions/{draft(tutor, paper)}", json.encode(paper)).status() == 200
  id = published(tutor, asking("all a b", "all b a"))
  _ = attempt(candidate, id, [certain])
  _ = attempt(candidate, id, [Answer { verdict: :impossible }])
  _ = choose(candidate, published(tutor, with_possibility()), 2)
  for (reader, path) in [
    (tutor, "/questions"),
    (tutor, "/mistakes/steps"),
    (candidate, "/attempts"),
  ] {
    _ = reader.get("{path}?after={reader.get("{path}?limit=1").text_at("next")}")
  }

  Customer {
    people: [tutor, candidate],
    staff: [admin()],
    staff_only: ["/accounts/*"],
    refused: [(candidate, "/questions/*"), (candidate, "/mistakes/*")],
  }
}

// The test below knows a row by its id alone, and would take one class's account 3 for the other's
// question 3.
fn with_distinct_ids(scene: fn()) {
  setup: [Sql; 2] = [
    "alter sequence question_id_seq restart with 1001",
    "alter sequence attempt_id_seq restart with 2001",
  ]
  with_server_after(setup, scene)
}

// This finds each route by itself, and fails if one class can see or change another's data.
test "each route keeps tutors and candidates apart" {
  set_time_limit(5m)
  access_test.run(with_distinct_ids, set_up_class, [:shared("/practice/*")])
}

test "no request makes the server panic or answer 500" (seed: request_search.Seed) {
  set_time_limit(5m)
  request_search.run(with_distinct_ids, seed, set_up_class, requests: 200)
}

test "text that the database can't hold is refused" {
  with_server(() => {
    expect join("tara", :tutor).post("/questions", poets.replace("Poets", `Po\u0000ets`)).status()
      == 400
    expect admin().post("/accounts", `{"name": "a\u0000b", "role": "tutor"}`).status() == 400
  })
}
