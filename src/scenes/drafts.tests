// Saving a question and reading its review.
import json
import sql
import server/scenarios { anonymous }
import /src/helpers { asking, five, offering }
import /src/main { with_server, with_server_after }
import /src/options { Option }
import /src/questions { Question }
import ./support/clients { admin, draft, join, published, review_of, with_token }
import ./support/direct_sql { try_publishing }
import ./support/samples { either_or, poets, some_teachers, two_somes, with_possibility }

with main

test "a tutor can enter a question, and a candidate can't" {
  with_server(() => {
    added = join("tara", :tutor).post("/questions", poets)
    expect added.status() == 201 and added.text_at("question.statements.0.form") == "all"
    expect join("chitra", :candidate).post("/questions", poets).status() == 403
    expect anonymous().post("/questions", poets).status() == 401
  })
}

test "another tutor can't reach a question" {
  with_server(() => {
    path = "/questions/{join("tara", :tutor).post("/questions", poets).int_at("id")}"
    tariq = join("tariq", :tutor)
    expect tariq.get(path).status() == 404 and tariq.get("/questions").int_at("items.size") == 0
    expect tariq.put(path, poets).status() == 404 and tariq.delete(path).status() == 404
    expect tariq.post("{path}/publish", "").status() == 404
  })
}

test "a malformed question is refused" {
  with_server(() => {
    tara = join("tara", :tutor)
    for (good, bad) in [
      (`"groups_have_members": false,`, ""),
      (`"all"`, `"most"`),
      (`"poets"`, `""`),
      (`"poets"`, `"poets "`),
      (`"poets"`, `"po\nets"`),
      (`"undecided"`, `"maybe"`),
    ] {
      expect tara.post("/questions", poets.replace(good, bad)).status() == 400
    }
  })
}

test "a question has a title of up to 200 characters, and up to ten conclusions" {
  body = json.encode(some_teachers())
  conclusion = json.encode(some_teachers().conclusions[0])
  ten = List.filled(10, conclusion).join(",")
  cases: List<(Str, Text, Text?)> = [
    ("Practice", "t".repeat(200), none),
    ("Practice", "t".repeat(201), "title"),
    ("Practice", " ", "title"),
    (conclusion, ten, none),
    (conclusion, "{ten},{conclusion}", "conclusions"),
  ]
  with_server(() => {
    tara = join("tara", :tutor)
    for (part, replacement, bad_field) in cases {
      reply = tara.post("/questions", body.replace(part, replacement))
      if bad_field is some(field) {
        expect reply.status() == 400 and reply.text_at("field") == field
      } else {
        expect reply.status() == 201
      }
    }
  })
}

test "replacing a question checks its names, then its keys, and then that it's a draft" {
  with_server(() => {
    tara = join("tara", :tutor)
    var question = some_teachers()
    path = "/questions/{published(tara, question)}"
    same = tara.put(path, json.encode(question))
    expect same.status() == 409 and same.text_at("code") == "not_a_draft"

    question.conclusions[0].key = none
    keyless = tara.put(path, json.encode(question))
    expect keyless.status() == 400 and keyless.text_at("field") == "conclusions[0].key"

    question.statements[0].subject = "\u{200b}"
    unseen = tara.put(path, json.encode(question))
    expect unseen.status() == 400 and unseen.text_at("field") == "statements[0].subject"
  })
}

test "a question whose options, keys and conclusions don't agree isn't saved" {
  with_server(() => {
    tara = join("tara", :tutor)
    path = "/questions/{draft(tara, either_or())}"
    cases: List<(Text, Str)> = [
      (json.encode(with_possibility([Option { follow: [4] }])), "options[4]"),
      (json.encode(with_possibility([Option { either: [(4, 1)] }])), "options[4]"),
      (json.encode(with_possibility([Option { either: [(1, 4)] }])), "options[4]"),
      (json.encode(with_possibility()).replace("true}]", `true},{"either":[[2,3]]}]`), "options"),
      (json.encode(either_or(key_option: 0)), "key_option"),
      (json.encode(either_or(key_option: 6)), "key_option"),
      (json.encode(Question { ..either_or(), key_option: none }), "key_option"),
      (json.encode(Question { ..asking("all a b", "all b a"), key_option: 1 }), "options"),
    ]
    for (body, field) in cases {
      for refused in [tara.post("/questions", body), tara.put(path, body)] {
        expect refused.status() == 400 and refused.text_at("field") == field
      }
    }

    expect tara.post("/questions", poets.replace(`, "key": "undecided"`, "")).body
      == `{"error":"conclusions[0].key: is needed","field":"conclusions[0].key"}`
  })
}

test "a tutor who has 10,000 questions has to delete one to add another" {
  setup: [Sql; 2] = [
    "insert into account (name, role) values ('tara', 'tutor')",
    "insert into question (tutor_id, content) select 2, '[]' from generate_series(1, 9999)",
  ]
  with_server_after(setup, () => {
    tara = with_token("tara", admin().post("/accounts/2/token", "").text_at("token"))
    last = draft(tara, asking("all a b", "all b a"))
    expect tara.post("/questions", poets).text_at("code") == "over_quota"
    expect tara.delete("/questions/{last}").status() == 204
    expect tara.post("/questions", poets).status() == 201
  })
}

// ## The review

test "a tutor is shown a wrong key or a contradiction, and can mend the question" {
  with_server(() => {
    tara = join("tara", :tutor)
    added = tara.post("/questions", json.encode(asking("all a b", "all b a", :certain)))
    expect added.json_at("review.conclusions.0.is_key_right") == "false"
    expect added.json_at("review.conclusions.0.explanation.counterexample")
      == `[{"member_of":["b"],"not_member_of":["a"]}]`

    path = "/questions/{added.int_at("id")}"
    clashing = tara.put(path, json.encode(asking("all a b, some_not A B", "all b a")))
    expect clashing.int_at("review.contradiction.size") == 4
    expect clashing.int_at("review.conclusions.size") == 0

    expect tara.put(path, poets).status() == 200
    expect tara.get(path).json_at("review.conclusions.0.is_key_right") == "true"
    expect tara.get("/questions").text_at("items.0.question.title") == "Poets"
    expect tara.delete(path).status() == 204 and tara.get(path).status() == 404
  })
}

test "a review has the right option and the pairs" {
  with_server(() => {
    tara = join("tara", :tutor)
    some_and_some_not = "some poets judges, some_not poets judges"
    cases: List<(Str, Str, Bool, Int)> = [
      (two_somes, "all poets judges, no poets judges", true, 4),
      ("all poets teachers", some_and_some_not, true, 3),
      ("all poets teachers", some_and_some_not, false, 4),
      ("all poets teachers, some poets singers", some_and_some_not, false, 3),
      ("all poets teachers", "some teachers judges, no poets judges", true, 4),
      (
        "all poets teachers, all teachers readers",
        "all poets readers, some_not poets readers",
        true,
        1,
      ),
    ]
    for (given, conclusions, groups_have_members, right) in cases {
      question = offering(
        asking(given, conclusions, groups_have_members: groups_have_members),
        five(),
        right,
      )
      review = review_of(tara, question)
      expect review.right_option == right
      expect review.pairs.map(list => list.size) == if right == 3 { 1 } else { 0 }
      expect try_publishing(tara, question) == (true, 204)
    }

    expect review_of(tara, with_possibility()).right_option == 3
  })
}
