// A question as its tutor enters it.
import json { Json }
import ./meaning { World, are_true }
import ./names { Group, is_same_group, name_key }
import ./options { Options }
import ./statements { Statement, Verdict }
import ./wording

pub const max_statements = 20
pub const max_conclusions = 10

pub type Title = Text
  where it.char_count() <= 200 and not it.is_blank(), "must have 1 to 200 characters"

// A possibility says only that its statement can be true. `key` is the verdict that the tutor
// expects, which a question with options may leave out.
pub data Conclusion { statement: Statement, is_possibility: Bool = false, key: Verdict? = none }

pub Conclusion is Json {
  omits_defaults = true
  null_is_none = false
}

pub fn Conclusion.in_words(self) -> Text {
  claim result == wording.conclusion_words(self)

  if @is_possibility { @statement.as_possibility() } else { @statement.in_words() }
}

pub type Statements = List<Statement> where 1 <= it.size <= max_statements
pub type Conclusions = List<Conclusion> where 1 <= it.size <= max_conclusions

// `key_option` is the option that the tutor expects to be right, counting from 1.
pub data Question {
  title: Title,
  groups_have_members: Bool,
  statements: Statements,
  conclusions: Conclusions,
  options: Options? = none,
  key_option: Int? = none,
}

pub Question is Json { null_is_none = false }

pub spec fn Question.differs_only_in_keys(self, other: Question) -> Bool {
  Question { ..other, conclusions: @conclusions, key_option: @key_option } == self
    and other.conclusions.size == @conclusions.size
    and every at, each in @conclusions {
      Conclusion { ..other.conclusions[at], key: each.key } == each
    }
}

// Every group that the question names, in the order that they first appear.
pub fn Question.groups(self) -> List<Group> {
  claim every group: Group { result.has(group) == @names(group) }

  var groups = List<Group>()
  for statement in @statements {
    groups.push_unique(statement.subject)
    groups.push_unique(statement.predicate)
  }

  for conclusion in @conclusions {
    groups.push_unique(conclusion.statement.subject)
    groups.push_unique(conclusion.statement.predicate)
  }

  groups
}

pub spec fn Question.names(self, group: Group) -> Bool {
  (any each in @statements { each.subject == group or each.predicate == group })
    or (any each in @conclusions {
      each.statement.subject == group or each.statement.predicate == group
    })
}

pub spec fn Question.has_assumed_members(self, world: World) -> Bool {
  if @groups_have_members {
    every group: Group {
      if @names(group) {
        any one in world { one.has(group) }
      }
    }
  }
}

// Whether a world is as the question describes.
pub spec fn Question.allows(self, world: World) -> Bool {
  are_true(@statements, world) and @has_assumed_members(world)
}

pub spec fn Question.assumes(self, statement: Statement) -> Bool {
  @groups_have_members
    and @names(statement.subject)
    and statement.form == :some_are
    and statement.predicate == statement.subject
}

// That each group has members, if the question assumes so. "Some poets are poets" says just that
// there are poets.
pub fn Question.assumptions(self) -> List<Statement> {
  claim every world: World { are_true(result, world) == @has_assumed_members(world) }
  claim every assumed in result { @assumes(assumed) }

  if not @groups_have_members { return [] }
  @groups().map(group => Statement { form: :some_are, subject: group, predicate: group })
}

// All that may be reasoned from.
pub fn Question.premises(self) -> List<Statement> {
  claim every world: World { are_true(result, world) == @allows(world) }
  claim every premise in result { @statements.has(premise) or @assumes(premise) }

  @statements + @assumptions()
}

// Whether two statements differ at most in how they spell their groups.
pub spec fn say_the_same(one: Statement, other: Statement) -> Bool {
  one.form == other.form
    and is_same_group(one.subject, other.subject)
    and is_same_group(one.predicate, other.predicate)
}

pub spec fn Question.names_in_any_spelling(self, group: Group) -> Bool {
  any named: Group { @names(named) and is_same_group(named, group) }
}

// Everything else compares names exactly, so it would take two spellings for two groups.
pub spec fn Question.has_one_spelling_each(self) -> Bool {
  every one: Group {
    every other: Group {
      if @names(one) and @names(other) and is_same_group(one, other) { one == other }
    }
  }
}

// How a question spells each of its groups.
pub type Spellings { by_key: Map<Text, Group> }
  claim every key, group in @by_key { name_key(group) == key }

pub spec fn Spellings.uses(self, group: Group) -> Bool { @by_key.get(name_key(group)) == group }

pub spec fn Spellings.knows(self, group: Group) -> Bool { @by_key.has(name_key(group)) }

pub fn Question.spellings(self) -> Spellings {
  claim every group: Group {
    if result.uses(group) { @names(group) }
  }

  claim every group: Group { result.knows(group) == @names_in_any_spelling(group) }

  var by_key = Map<Text, Group>()
  for group in @groups() { _ = by_key.get_or_insert(name_key(group), group) }
  Spellings { by_key }
}

// Returns none if the statement names a group that the question doesn't.
pub fn Spellings.respell(self, statement: Statement) -> Statement? {
  claim (result is not none) == (@knows(statement.subject) and @knows(statement.predicate))
  claim if result is some(spelled) {
    say_the_same(spelled, statement) and @uses(spelled.subject) and @uses(spelled.predicate)
  }

  Statement {
    form: statement.form,
    subject: try @by_key.get(name_key(statement.subject)),
    predicate: try @by_key.get(name_key(statement.predicate)),
  }
}

// Like `groups`, but a group that's spelled in two ways is there once, as it was first spelled.
pub fn Question.distinct_groups(self) -> List<Group> {
  claim every group in result { @names(group) }
  claim every group: Group {
    if @names(group) {
      any first in result { is_same_group(first, group) }
    }
  }

  @spellings().by_key.values()
}

pub fn Question.spells_a_group_twice(self) -> Bool {
  claim result == not @has_one_spelling_each()

  spellings = @spellings()
  @groups().any(group => spellings.by_key.get(name_key(group)) != group)
}

// Spells each group throughout as it was first spelled, so that names can be compared exactly.
pub fn Question.respelled(self) -> Question {
  // It's still the tutor's question, so groups that were different still are.
  claim result.title == @title and result.groups_have_members == @groups_have_members
  claim result.options == @options and result.key_option == @key_option
  claim result.statements.size == @statements.size
    and every at, statement in @statements { say_the_same(result.statements[at], statement) }

  claim result.conclusions.size == @conclusions.size and every at, conclusion in @conclusions {
    say_the_same(result.conclusions[at].statement, conclusion.statement)
      and result.conclusions[at].is_possibility == conclusion.is_possibility
      and result.conclusions[at].key == conclusion.key
  }

  claim result.has_one_spelling_each()

  spellings = @spellings()
  statements = @statements.map(statement => {
    spellings.respell(statement) else panic("the question names these groups")
  })

  conclusions = @conclusions.map(conclusion => Conclusion {
    ..conclusion,
    statement: spellings.respell(conclusion.statement)
      else panic("the question names these groups"),
  })

  Question { ..self, statements, conclusions }
}

// Direction marks don't count toward a name's length, so a name that kept them could be huge.
pub fn Question.without_marks(self) -> Question {
  Question {
    ..self,
    statements: @statements.map(statement => statement.without_marks()),
    conclusions: @conclusions.map(each => Conclusion {
      ..each,
      statement: each.statement.without_marks(),
    }),
  }
}
