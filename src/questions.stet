// A question as its tutor enters it.
import json { Json }
import ./statements { Statement, Verdict }

pub const max_statements = 20
pub const max_conclusions = 10

pub type Title = Text
  where it.char_count() <= 200 and not it.is_blank(), "must have 1 to 200 characters"

// `key` is the verdict that the tutor expects.
pub data Conclusion is Json { statement: Statement, key: Verdict }

pub type Statements = List<Statement> where 1 <= it.size <= max_statements
pub type Conclusions = List<Conclusion> where 1 <= it.size <= max_conclusions

pub data Question is Json {
  title: Title,
  groups_have_members: Bool,
  statements: Statements,
  conclusions: Conclusions,
}
