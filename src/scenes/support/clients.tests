// The people in a scene, and the calls that they often make.
import json
import server/scenarios { Reply, TestClient, as_user }
import /src/access { Role }
import /src/answers { Answer }
import /src/feedback { Feedback }
import /src/main { admin_token }
import /src/questions { Question }
import /src/review { Review }

pub fn with_token(name: Str, token: Str) -> TestClient {
  as_user(name).with_header("authorization", "Bearer {token}")
}

pub fn admin() -> TestClient { with_token("admin", admin_token) }

pub fn join(name: Str, role: Role) -> TestClient {
  body = json.object().text("name", name).text("role", role.name).finish()
  id = admin().post("/accounts", body).int_at("id")
  with_token(name, admin().post("/accounts/{id}/token", "").text_at("token"))
}

pub fn draft(tutor: TestClient, question: Question) -> Int {
  tutor.post("/questions", json.encode(question)).int_at("id")
}

pub fn published(tutor: TestClient, question: Question) -> Int {
  id = draft(tutor, question)
  expect tutor.post("/questions/{id}/publish", "").status() == 204
  id
}

pub fn review_of(tutor: TestClient, question: Question) -> Review {
  json.decode<Review>(tutor.post("/questions", json.encode(question)).json_at("review"))
}

pub fn attempt(candidate: TestClient, question_id: Int, sent: List<Answer>) -> Reply {
  candidate.post("/practice/{question_id}/attempts", json.object().put("answers", sent).finish())
}

pub fn choose(candidate: TestClient, question_id: Int, option: Int) -> Reply {
  candidate.post("/practice/{question_id}/attempts", json.object().put("option", option).finish())
}

// The score, what it's out of, and each mistake with its conclusion's number.
pub fn outcome_of(marked: Reply) -> Text {
  var outcome = "{marked.int_at("score")} of {marked.int_at("out_of")}"
  for at, given in json.decode<List<Feedback>>(marked.json_at("feedback")) {
    if given.mistake is some(mistake) { outcome.add(", {mistake.kind.name} on {at + 1}") }
  }

  outcome
}

// Also checks that the list says the same.
pub fn results_of(reader: TestClient, id: Int) -> Text {
  posed = reader.get("/practice/{id}")
  expect reader.get("/practice").body.contains(posed.body)
  posed.json_at("results")
}
