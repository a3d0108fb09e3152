// A question as its tutor enters it, and what may be reasoned from it. How it spells its groups is
// in src/spellings.stet.
part spellings

import json { Json }
import ./meaning { World, are_true }
import ./names { Group, case_key, difference, is_same_group, name_key }
import ./options { Options }
import ./statements { Statement, Verdict }
import ./wording

pub const max_statements = 20
pub const max_conclusions = 10

pub type Title = Text
  where it.char_count() <= 200 and not it.is_blank(), "must have 1 to 200 characters"

// A possibility says only that its statement can be true. `key` is the verdict that the tutor
// expects, which a question with options may leave out.
pub data Conclusion { statement: Statement, is_possibility: Bool = false, key: Verdict? = none }

pub Conclusion is Json {
  omits_defaults = true
  null_is_none = false
}

pub fn Conclusion.in_words(self) -> Text {
  claim result == wording.conclusion_words(self)

  if @is_possibility { @statement.as_possibility() } else { @statement.in_words() }
}

pub type Statements = List<Statement> where 1 <= it.size <= max_statements
pub type Conclusions = List<Conclusion> where 1 <= it.size <= max_conclusions

// `key_option` is the option that the tutor expects to be right, counting from 1.
pub data Question {
  title: Title,
  groups_have_members: Bool,
  statements: Statements,
  conclusions: Conclusions,
  options: Options? = none,
  key_option: Int? = none,
}

pub Question is Json { null_is_none = false }

pub spec fn Question.differs_only_in_keys(self, other: Question) -> Bool {
  Question { ..other, conclusions: @conclusions, key_option: @key_option } == self
    and other.conclusions.size == @conclusions.size
    and every at, each in @conclusions {
      Conclusion { ..other.conclusions[at], key: each.key } == each
    }
}

// Every group that the question names, in the order that they first appear.
pub fn Question.groups(self) -> List<Group> {
  claim every group: Group { result.has(group) == @names(group) }

  var groups = List<Group>()
  for statement in @statements {
    groups.push_unique(statement.subject)
    groups.push_unique(statement.predicate)
  }

  for conclusion in @conclusions {
    groups.push_unique(conclusion.statement.subject)
    groups.push_unique(conclusion.statement.predicate)
  }

  groups
}

pub spec fn Question.names(self, group: Group) -> Bool {
  (any each in @statements { each.subject == group or each.predicate == group })
    or (any each in @conclusions {
      each.statement.subject == group or each.statement.predicate == group
    })
}

pub spec fn Question.has_assumed_members(self, world: World) -> Bool {
  if @groups_have_members {
    every group: Group {
      if @names(group) {
        any one in world { one.has(group) }
      }
    }
  }
}

// Whether a world is as the question describes.
pub spec fn Question.allows(self, world: World) -> Bool {
  are_true(@statements, world) and @has_assumed_members(world)
}

pub spec fn Question.assumes(self, statement: Statement) -> Bool {
  @groups_have_members
    and @names(statement.subject)
    and statement.form == :some_are
    and statement.predicate == statement.subject
}

// That each group has members, if the question assumes so. "Some poets are poets" says just that
// there are poets.
pub fn Question.assumptions(self) -> List<Statement> {
  claim every world: World { are_true(result, world) == @has_assumed_members(world) }
  claim every assumed in result { @assumes(assumed) }

  if not @groups_have_members { return [] }
  @groups().map(group => Statement { form: :some_are, subject: group, predicate: group })
}

// All that may be reasoned from.
pub fn Question.premises(self) -> List<Statement> {
  claim every world: World { are_true(result, world) == @allows(world) }
  claim every premise in result { @statements.has(premise) or @assumes(premise) }

  @statements + @assumptions()
}

// Direction marks don't count toward a name's length, so a name that kept them could be huge.
pub fn Question.without_marks(self) -> Question {
  Question {
    ..self,
    statements: @statements.map(statement => statement.without_marks()),
    conclusions: @conclusions.map(each => Conclusion {
      ..each,
      statement: each.statement.without_marks(),
    }),
  }
}
