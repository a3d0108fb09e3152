// The routes by which tutors write questions.
import error
import json { Json }
import sql { Row }
import server/db { Page, Tx }
import server/http { Created }
import server/owned
import server/row
import server/verbs { Verbs }
import ./access { Tutor }
import ./database { Saved }
import ./questions { Question }
import ./review { Review }

pub fn add_routes(edit router: http.Router<Text>) {
  router.change_then(
    "POST /questions",
    add_question,
    (tutor, tx, id) => Created(try find_reviewed(tutor, edit tx, id)),
  )
  router.read("GET /questions", list_questions)
  router.query("GET /questions/:id", show_question)
  router.change_then("PUT /questions/:id", replace_question, find_reviewed)
  router.change("DELETE /questions/:id", delete_question)
}

const max_questions_per_tutor = 10_000

data Stored is Json { id: Int, question: json.AsText<Question> }
Stored is Row { question as "content" }

data Reviewed is Json { id: Int, question: Question, review: Review }

fn find_reviewed(tutor: Tutor, edit tx: Tx, id: Int) -> Reviewed? {
  question = (try tx.find<Stored>(access.own_questions(tutor), id)).question.value
  Reviewed { id, question, review: review.review(question) }
}

fn add_question(tutor: Tutor, edit tx: Tx, question: Question) -> Saved {
  own = access.own_questions(tutor)
  if row.required(tx.one<Int>("select count(*) from {own}")) >= max_questions_per_tutor {
    fail error.conflict("You have as many questions as one tutor may.", code: "over_quota")
  }

  database.saved(row.required(tx.execute_one<Int>("""
    insert into {own} (content) values ({json.AsText(question.respelled())}) returning id
    """)))
}

fn list_questions(tutor: Tutor, paging: owned.Wanted<100>) -> Page<Stored> {
  db.page<Stored>(access.own_questions(tutor), "id", paging.page())
}

fn show_question(tutor: Tutor, edit tx: Tx, id: Int) -> Reviewed {
  error.found(find_reviewed(tutor, edit tx, id))
}

fn replace_question(tutor: Tutor, edit tx: Tx, id: Int, question: Question) -> Saved {
  tx.must_change("""
    update {access.own_questions(tutor)} set content = {json.AsText(question.respelled())} where id = {id}
    """)
  database.saved(id)
}

fn delete_question(tutor: Tutor, edit tx: Tx, id: Int) {
  tx.must_change("delete from {access.own_questions(tutor)} where id = {id}")
}
