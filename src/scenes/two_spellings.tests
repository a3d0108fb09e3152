// Questions that an early build saved with one group spelled in two ways.
import json
import /src/answers { Answer, Step }
import /src/helpers { asking, asking_with_members, said }
import /src/main { with_server }
import /src/questions { Question }
import ./support/clients { attempt, join, outcome_of }
import ./support/direct_sql { draft_by_sql, published_by_sql }
import ./support/samples { TwoSpellings, certain, civil_servants, converting, spelling, undecided }
import ./support/told { Told, check_reports, mistakes_told, save_old_attempt, was_told }

with main

const kings_men = TwoSpellings { x: "king's men", y: "king\u{2019}s men" }

// Its first spelling is among the poets, and its second among the judges.
fn poets_and_judges() -> Question {
  asking_with_members("all x poets, all y judges", "some judges y", :certain)
}

// ## Publishing

test "a second spelling doesn't get a contradiction or a wrong key published" {
  with_server(() => {
    tara = join("tara", :tutor)
    for question in [
      asking("all a x, some_not a y", "all a b"),
      asking("all a x, all y b", "all a b"),
    ] {
      withdrawn = published_by_sql(tara, spelling(question, civil_servants))
      expect tara.post("/questions/{withdrawn}/withdraw", "").status() == 204
      for id in [draft_by_sql(tara, spelling(question, civil_servants)), withdrawn] {
        refused = tara.post("/questions/{id}/publish", "")
        expect refused.status() == 409 and refused.text_at("code") == "two_spellings"
      }
    }
  })
}

test "a published question with two spellings stays open, though publishing it again is refused" {
  with_server(() => {
    tara = join("tara", :tutor)
    id = published_by_sql(tara, spelling(poets_and_judges(), kings_men))
    refused = tara.post("/questions/{id}/publish", "")
    expect refused.status() == 409 and refused.text_at("code") == "two_spellings"
    expect tara.get("/questions/{id}").text_at("status") == "published"
    expect join("chitra", :candidate).get("/practice/{id}").status() == 200
  })
}

test "a draft with two spellings can be published once it's saved again" {
  with_server(() => {
    tara = join("tara", :tutor)
    path = "/questions/{draft_by_sql(tara, spelling(asking("all a x, all y b", "all a b", :certain), civil_servants))}"
    expect tara.put(path, tara.get(path).json_at("question")).status() == 200
    expect tara.post("{path}/publish", "").status() == 204
  })
}

// ## Reading a step

test "a step that repeats its line is sound, even if the question spells that group in two ways" {
  with_server(() => {
    id = published_by_sql(
      join("tara", :tutor),
      spelling(asking("all a x, all y b", "all a b"), civil_servants),
    )
    repeated = Step { from: [2], statement: said("all civil\u{a0}servants b") }
    marked = attempt(join("chitra", :candidate), id, [Answer { ..undecided, steps: [repeated] }])
    expect marked.status() == 201 and not marked.contains("mistake")
  })
}

test "a step means the spelling that it differs from only in case or ordinary spaces" {
  with_server(() => {
    (tara, chitra) = (join("tara", :tutor), join("chitra", :candidate))
    id = published_by_sql(tara, spelling(poets_and_judges(), kings_men))
    for answer in [
      converting(2, "judges", "King\u{2019}s men"),
      converting(2, "judges", "KING\u{2019}S MEN"),
      converting(2, "judges", "king\u{2019}s  men"),
      converting(1, "poets", "King's men"),
    ] {
      expect outcome_of(attempt(chitra, id, [answer])) == "1 of 1"
    }

    check_reports(tara, "", [])
    crossed = attempt(chitra, id, [converting(2, "judges", "King's men")])
    expect outcome_of(crossed) == "1 of 1, unsupported on 1"
    expect crossed.int_at("feedback.0.mistake.step") == 1
  })
}

test "a name that's no closer to either spelling means the first" {
  with_server(() => {
    id = published_by_sql(join("tara", :tutor), spelling(poets_and_judges(), kings_men))
    chitra = join("chitra", :candidate)
    neither = "king\u{2019}s\u{a0}men"
    expect outcome_of(attempt(chitra, id, [converting(1, "poets", neither)])) == "1 of 1"
    crossed = attempt(chitra, id, [converting(2, "judges", neither)])
    expect outcome_of(crossed) == "1 of 1, unsupported on 1"
    expect crossed.text_at("feedback.0.mistake.to") == "some judges are king's men"
  })
}

// ## Steps that an earlier build misread

test "an old attempt isn't blamed for a step that its build misread" {
  with_server(() => {
    (tara, first) = (join("tara", :tutor), join("first", :candidate))
    _ = published_by_sql(tara, spelling(asking("all a x, all y b", "all a b"), civil_servants))
    repeated = Step { from: [2], statement: said("all civil\u{a0}servants b") }
    backward = Step { from: [2], statement: said("all b civil\u{a0}servants") }

    // That build read each of these steps as if it had the first spelling.
    line: Text = "all civil\u{a0}servants are b"
    unfair = was_told("unsupported", [line], "all civil servants are b", is_inferred: false)
    misnamed = was_told("unsupported", [line], "all b are civil servants", is_inferred: false)
    save_old_attempt(json.encode(Answer { ..certain, steps: [repeated] }), unfair)
    save_old_attempt(json.encode(Answer { ..certain, steps: [repeated, backward] }), unfair)
    save_old_attempt(json.encode(Answer { ..certain, steps: [backward] }), misnamed)
    expect first.get("/attempts/1").json_at("feedback.0.mistake.is_inferred") == "true"
    expect first.get("/attempts/2").int_at("feedback.0.mistake.step") == 2
    expect first.get("/attempts/2").text_at("feedback.0.mistake.kind") == "reversed_all"
    expect mistakes_told(first.get("/attempts/3"), :first)
      == [Told { ..misnamed, kind: "reversed_all", to: "all b are civil\u{a0}servants" }]
  })
}

test "an old attempt isn't blamed for a capital letter, and the report keeps any row for it" {
  with_server(() => {
    (tara, first) = (join("tara", :tutor), join("first", :candidate))
    _ = published_by_sql(tara, spelling(poets_and_judges(), kings_men))
    answer = json.encode(converting(2, "judges", "King\u{2019}s men"))
    unfair = was_told(
      "unsupported",
      ["all king\u{2019}s men are judges"],
      "some judges are king's men",
      is_inferred: false,
    )
    save_old_attempt(answer, none, score: 1)
    save_old_attempt(answer, unfair, score: 1)
    for id in 1..=2 { expect outcome_of(first.get("/attempts/{id}")) == "1 of 1" }
    check_reports(tara, "", [unfair])
  })
}

test "an old attempt doesn't call a misread step true, and the report keeps its row" {
  with_server(() => {
    (tara, first) = (join("tara", :tutor), join("first", :candidate))
    art_teachers = TwoSpellings { x: "art teachers", y: "art\u{a0}teachers" }
    _ = published_by_sql(tara, spelling(poets_and_judges(), art_teachers))

    leap = Step { from: [2], statement: said("all art\u{a0}teachers poets") }
    line: Text = "all art\u{a0}teachers are judges"
    misread = was_told("wrong_lines", [line], "all art teachers are poets", is_inferred: false)
    save_old_attempt(json.encode(Answer { ..certain, steps: [leap] }), misread, score: 1)

    again = first.get("/attempts/1")
    expect outcome_of(again) == "1 of 1, unsupported on 1"
    expect again.int_at("feedback.0.mistake.step") == 1
    expect again.text_at("feedback.0.mistake.to") == "all art\u{a0}teachers are poets"
    expect again.text_at("feedback.0.mistake.explanation.verdict") == "undecided"
    check_reports(tara, "", [misread])
  })
}
