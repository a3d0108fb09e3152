// Writes straight to a scene's database, as another program or an earlier build might.
import sql
import server/db { Db }
import server/scenarios { TestClient }
import server/test_db
import /src/helpers { asking }
import /src/questions { Question }
import ./clients { draft }

// Runs a statement on the scene's database, and returns whether the database took it.
pub fn is_accepted(statement: sql.Statement) -> Bool {
  with db.Pool = db.new_pool(), Db = test_db.of_scene() {
    db.transaction(tx => tx.execute(statement)) catch _ { return false }
    true
  }
}

// Asks the database to publish a draft, without the server's check.
pub fn is_published_by_sql(id: Int) -> Bool {
  is_accepted("update question set status = 'published' where id = {id}")
}

// Saves a draft, sets its content to the SQL expression `edited`, and asks the database to publish
// it.
pub fn is_published_once_edited(
  tutor: TestClient,
  question: Question,
  edited: sql.Fragment<Question>,
) -> Bool {
  id = draft(tutor, question)
  expect is_accepted("update question set content = {edited} where id = {id}")
  is_published_by_sql(id)
}

// Saves a draft. Returns whether the database publishes it, and then the status of the server's own
// route.
pub fn try_publishing(tutor: TestClient, question: Question) -> (Bool, Int) {
  id = draft(tutor, question)
  (is_published_by_sql(id), tutor.post("/questions/{id}/publish", "").status())
}

// Stores a draft with just this JSON, even if the server would respell or refuse its names.
pub fn draft_by_sql(tutor: TestClient, content: Str) -> Int {
  id = draft(tutor, asking("all a b", "all b a"))
  expect is_accepted("update question set content = {content}::text::jsonb where id = {id}")
  id
}

pub fn published_by_sql(tutor: TestClient, content: Str) -> Int {
  id = draft_by_sql(tutor, content)
  expect is_published_by_sql(id)
  id
}
