// Groups' names, as they're saved, reviewed and published.
import json
import /src/helpers { asking, asking_with_members, five, offering }
import /src/main { with_server }
import ./support/clients { attempt, draft, join, outcome_of, published }
import ./support/direct_sql { is_published_by_sql, published_by_sql }
import ./support/samples { certain, converting, either_or, naming }

with main

test "a question is respelled whenever it's saved" {
  with_server(() => {
    tara = join("tara", :tutor)
    typed = json.encode(asking("all Poets teachers, no TEACHERS poet", "no poets Poet", :certain))
    spelled = json.encode(asking("all Poets teachers, no teachers poet", "no Poets poet", :certain))
    for saved in [tara.post("/questions", typed), tara.put("/questions/1", typed)] {
      expect saved.json_at("question") == spelled
      expect saved.json_at("review.conclusions.0.is_key_right") == "true"
    }
  })
}

// ## Direction marks

test "a pasted direction mark is ignored, in a question or a step" {
  pasted: Str = each("teachers\u{200e}", "\u{200f}teachers")
  with_server(() => {
    (tara, chitra) = (join("tara", :tutor), join("chitra", :candidate))
    clashing =
      asking_with_members("all poets teachers, some_not poets x", "some teachers poets", :certain)
    expect tara.post("/questions", naming(clashing, pasted)).status() == 201
    refused = tara.post("/questions/1/publish", "")
    expect refused.status() == 409 and refused.text_at("code") == "contradictory"

    id = published(tara, asking_with_members("all poets teachers", "some teachers poets", :certain))
    sent = json.object().put("answers", [converting(1, "x", "poets")]).finish()
    marked = chitra.post("/practice/{id}/attempts", sent.replace(`"x"`, json.quote(pasted)))
    expect outcome_of(marked) == "1 of 1"
    expect marked.text_at("feedback.0.answer.steps.0.statement.subject") == "teachers"
    expect chitra.get("/attempts/1").body == marked.body
    expect tara.post("/questions", naming(clashing, "teach\u{202e}ers")).status() == 400
  })
}

test "a question is saved without its direction marks, however many there are" {
  with_server(() => {
    (tara, question) = (join("tara", :tutor), asking("all x a, no a x", "some x x"))
    name = "b".repeat(60)
    pasted = naming(question, name + "\u{200e}\u{200f}".repeat(1000))
    for saved in [tara.post("/questions", pasted), tara.put("/questions/1", pasted)] {
      expect saved.json_at("question") == naming(question, name)
    }
  })
}

// ## Names that can't be seen

test "a name that can't be seen isn't saved, but an old question with one stays open" {
  with_server(() => {
    (tara, chitra) = (join("tara", :tutor), join("chitra", :candidate))
    question = asking_with_members("all x poets", "some poets x", :certain)
    for name in ["\u{200e}", "\u{200b}"] {
      expect tara.post("/questions", naming(question, name)).status() == 400
    }

    refused = tara.post("/questions", naming(asking("all a b", "all a x"), "\u{200b}"))
    expect refused.text_at("field") == "conclusions[0].statement.predicate"

    id = published_by_sql(tara, naming(question, "\u{200b}"))
    expect chitra.get("/practice").text_at("items.0.statements.0.statement.subject") == "\u{200b}"
    expect tara.get("/questions/{id}").status() == 200
    expect outcome_of(attempt(chitra, id, [converting(1, "poets", "\u{200b}")])) == "1 of 1"
  })
}

table Unseen  | text: Str {
  zero_width  | "\u{200b}"
  joiner      | "\u{200d}"
  mark        | "\u{200f}"
  soft_hyphen | "\u{ad}"
  filler      | "\u{3164}"
  selector    | "\u{fe0f}"
  space       | " "
  no_break    | "\u{a0}"
}

type Unseens = List<Unseen> where 1 <= it.size <= 5

test "a name is saved only if some of it can be seen, wherever it is" (parts: Unseens) {
  set_time_limit(2m)
  unseen = parts.map(part => part.text).join("")
  with_server(() => {
    tara = join("tara", :tutor)
    path = "/questions/{draft(tara, either_or())}"
    for question in [
      asking("all a b, all x b", "all a b"),
      asking("all a x", "all a b"),
      asking_with_members("all a b", "all a b, all x b"),
      offering(asking_with_members("all a b", "all a b, all a x"), five(), 1),
    ] {
      expect tara.post("/questions", naming(question, unseen)).status() == 400
      expect tara.put(path, naming(question, unseen)).status() == 400
      expect tara.put(path, naming(question, "\u{200b}{unseen}z")).status() == 200
    }
  })
}

// ## Misleading names

// Says that all poets are teachers, and that some poets are in the other group.
fn some_poets_are(group: Str) -> Text {
  given = "all poets teachers, some poets x"
  naming(asking_with_members(given, "some teachers poets", :certain), group)
}

test "a draft with a name that begins with not is saved, but can't be published" {
  with_server(() => {
    tara = join("tara", :tutor)
    saved = tara.post("/questions", some_poets_are("Not teachers"))
    refused = tara.post("/questions/1/publish", "")
    expect (saved.status(), refused.status()) == (201, 409)
    expect saved.json_at("review.name_problems")
      == `[{"code":"negated_name","names":["Not teachers"]}]`
    expect refused.text_at("code") == "negated_name"
    expect refused.text_at("error")
      == `A group's name can't begin with the word "not": "Not teachers". `
        + `Rename the group, or drop the "not" and use the form no or some_not.`

    mended = tara.put("/questions/1", some_poets_are("not-for-profit firms"))
    expect mended.json_at("review.name_problems") == "[]"
    expect tara.post("/questions/1/publish", "").status() == 204
  })
}

test "a draft with a singular beside its plural is saved, but can't be published" {
  with_server(() => {
    tara = join("tara", :tutor)
    given = "all poets teachers, no teacher judges"
    typed = json.encode(asking_with_members(given, "no poets judges", :certain))
    saved = tara.post("/questions", typed)
    refused = tara.post("/questions/1/publish", "")
    expect (saved.status(), refused.status()) == (201, 409)
    expect refused.text_at("code") == "similar_names"
    expect refused.text_at("error")
      == `These would be marked as different groups: "teacher" and "teachers". `
        + `If two mean the same, use one name throughout. If not, rename one of them.`
    expect saved.json_at("review.name_problems")
      == `[{"code":"similar_names","names":["teacher","teachers"]}]`

    expect tara.put("/questions/1", typed.replace(`"teacher"`, `"teachers"`)).status() == 200
    expect tara.post("/questions/1/publish", "").status() == 204
  })
}

test "a review lists similar names in the order that they appear, with the shorter first" {
  with_server(() => {
    tara = join("tara", :tutor)
    for (given, conclusion, problems) in [
      (
        "all cities boxes",
        "some Box city",
        `[{"code":"similar_names","names":["city","cities"]},{"code":"similar_names","names":["Box","boxes"]}]`,
      ),
      ("all man men", "some men man", "[]"),
    ] {
      typed = json.encode(asking_with_members(given, conclusion))
      expect tara.post("/questions", typed).json_at("review.name_problems") == problems
    }
  })
}

test "a question that was published with misleading names stays open until it's withdrawn" {
  with_server(() => {
    (tara, chitra) = (join("tara", :tutor), join("chitra", :candidate))
    for (name, code) in [("teacher", "similar_names"), ("not", "negated_name")] {
      given = "all poets teachers, no {name} judges"
      id = draft(tara, asking_with_members(given, "no poets judges"))
      expect is_published_by_sql(id)

      expect chitra.get("/practice").int_at("items.0.id") == id
      marked = attempt(chitra, id, [certain])
      expect marked.status() == 201
      expect tara.post("/questions/{id}/withdraw", "").status() == 204
      refused = tara.post("/questions/{id}/publish", "")
      expect refused.status() == 409 and refused.text_at("code") == code
      expect chitra.get("/practice").int_at("items.size") == 0
      expect chitra.get("/attempts/{marked.int_at("id")}").body == marked.body
    }
  })
}
