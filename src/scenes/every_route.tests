// Rules for all of the routes: none gives away another's data, and none answers 500.
import json
import sql
import server/access_test { Customer }
import server/request_search
import /src/answers { Answer }
import /src/helpers { asking }
import /src/main { with_server, with_server_after }
import /src/questions { Question }
import ./support/clients { admin, attempt, choose, draft, join, published }
import ./support/samples { certain, poets, with_possibility }

with main

// A tutor with drafts and published questions, and a candidate who has answered those.
fn set_up_class(name: Str) -> Customer {
  (tutor, candidate) = (join("{name} tutor", :tutor), join("{name} candidate", :candidate))
  private = Question { ..asking("all a b", "all b a"), title: "{name}'s draft" }
  expect tutor.put("/questions/{draft(tutor, private)}", json.encode(private)).status() == 200
  paper = Question { ..with_possibility(), title: private.title }
  expect tutor.put("/questions/{draft(tutor, paper)}", json.encode(paper)).status() == 200
  id = published(tutor, asking("all a b", "all b a"))
  _ = attempt(candidate, id, [certain])
  _ = attempt(candidate, id, [Answer { verdict: :impossible }])
  _ = choose(candidate, published(tutor, with_possibility()), 2)
  for (reader, path) in [
    (tutor, "/questions"),
    (tutor, "/mistakes/steps"),
    (candidate, "/attempts"),
  ] {
    _ = reader.get("{path}?after={reader.get("{path}?limit=1").text_at("next")}")
  }

  Customer {
    people: [tutor, candidate],
    staff: [admin()],
    staff_only: ["/accounts/*"],
    refused: [(candidate, "/questions/*"), (candidate, "/mistakes/*")],
  }
}

// The test below knows a row by its id alone, and would take one class's account 3 for the other's
// question 3.
fn with_distinct_ids(scene: fn()) {
  setup: [Sql; 2] = [
    "alter sequence question_id_seq restart with 1001",
    "alter sequence attempt_id_seq restart with 2001",
  ]
  with_server_after(setup, scene)
}

// This finds each route by itself, and fails if one class can see or change another's data.
test "each route keeps tutors and candidates apart" {
  set_time_limit(5m)
  access_test.run(with_distinct_ids, set_up_class, [:shared("/practice/*")])
}

test "no request makes the server panic or answer 500" (seed: request_search.Seed) {
  set_time_limit(5m)
  request_search.run(with_distinct_ids, seed, set_up_class, requests: 200)
}

test "text that the database can't hold is refused" {
  with_server(() => {
    expect join("tara", :tutor).post("/questions", poets.replace("Poets", `Po\u0000ets`)).status()
      == 400
    expect admin().post("/accounts", `{"name": "a\u0000b", "role": "tutor"}`).status() == 400
  })
}
