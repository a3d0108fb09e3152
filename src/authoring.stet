// The routes by which tutors write questions.
import error
import json { Json }
import sql { Row }
import server/db { Tx }
import server/http { Created }
import server/row
import server/row_ids { Id }
import server/verbs { Verbs }
import ./access { Questions, Tutor }
import ./questions { Question }

pub fn add_routes(edit router: http.Router<Text>) { router.change("POST /questions", add_question) }

const max_questions_per_tutor = 10_000

data Stored is Row { id: Id<Questions>, content: json.AsText<Question> }

data TutorView is Json { id: Id<Questions>, question: Question }
TutorView is row_ids.Searchable { skip question }

fn Stored.view(self) -> TutorView { TutorView { id: @id, question: @content.value } }

fn add_question(tutor: Tutor, edit tx: Tx, question: Question) -> Created<TutorView> {
  own = access.own_questions(tutor)
  if row.required(tx.one<Int>("select count(*) from {own}")) >= max_questions_per_tutor {
    fail error.conflict("You have as many questions as one tutor may.", code: "over_quota")
  }

  stored = row.required(tx.execute_one<Stored>("""
    insert into {own} (content) values ({json.AsText(question.respelled())}) returning *
    """))
  Created(stored.view())
}
