// How a question spells its groups. Saving a question gives each group one spelling, but one that
// an earlier build saved may have more, and is marked as if they were different groups.
part of questions

// Whether two statements differ at most in how they spell their groups.
pub spec fn say_the_same(one: Statement, other: Statement) -> Bool {
  one.form == other.form
    and is_same_group(one.subject, other.subject)
    and is_same_group(one.predicate, other.predicate)
}

pub spec fn Question.names_in_any_spelling(self, group: Group) -> Bool {
  any named: Group { @names(named) and is_same_group(named, group) }
}

// Everything else compares names exactly, so it would take two spellings for two groups.
pub spec fn Question.has_one_spelling_each(self) -> Bool {
  every one: Group {
    every other: Group {
      if @names(one) and @names(other) and is_same_group(one, other) { one == other }
    }
  }
}

// Each group's spellings, in the order that they first appear in a question.
pub type Spellings { by_key: Map<Text, List<Group>> }
  claim every key, same in @by_key {
    same.size > 0 and every spelling in same { name_key(spelling) == key }
  }

// Whether it has the group in any spelling.
pub spec fn Spellings.knows(self, group: Group) -> Bool { @by_key.has(name_key(group)) }

pub spec fn Spellings.has(self, spelling: Group) -> Bool {
  @by_key.get(name_key(spelling)) is some(same) and same.has(spelling)
}

pub spec fn Spellings.has_as_first(self, spelling: Group) -> Bool {
  @by_key.get(name_key(spelling)) is some(same) and same.first() == spelling
}

pub fn Question.spellings(self) -> Spellings {
  claim every group: Group { result.has(group) == @names(group) }
  claim every group: Group { result.knows(group) == @names_in_any_spelling(group) }

  Spellings { by_key: @groups().group_by(group => name_key(group)) }
}

// Returns none if the statement names a group that the question doesn't.
pub fn Spellings.respell_as_first(self, statement: Statement) -> Statement? {
  claim (result is not none) == (@knows(statement.subject) and @knows(statement.predicate))
  claim if result is some(spelled) {
    say_the_same(spelled, statement)
      and @has_as_first(spelled.subject)
      and @has_as_first(spelled.predicate)
  }

  Statement {
    form: statement.form,
    subject: try @first(statement.subject),
    predicate: try @first(statement.predicate),
  }
}

fn Spellings.first(self, typed: Group) -> Group? { (try @by_key.get(name_key(typed)))[0] }

// This is how a step is read. Returns none if it names a group that the question doesn't.
pub fn Spellings.respell_as_closest(self, statement: Statement) -> Statement? {
  Statement {
    form: statement.form,
    subject: try @closest(statement.subject),
    predicate: try @closest(statement.predicate),
  }
}

// Of the spellings that are as close as any, this takes the first.
fn Spellings.closest(self, typed: Group) -> Group? {
  claim (result is not none) == @knows(typed)
  claim if result is some(read) {
    @has(read) and is_same_group(read, typed) and every named: Group {
      if @has(named) and is_same_group(named, typed) {
        (named != typed or read == typed)
          and (case_key(named) != case_key(typed) or case_key(read) == case_key(typed))
      }
    }
  }

  (try @by_key.get(name_key(typed))).min_by(spelling => Int(difference(typed, spelling)))
}

// Like `groups`, but a group that's spelled in two ways is there once, as it was first spelled.
pub fn Question.distinct_groups(self) -> List<Group> {
  claim every group in result { @names(group) }
  claim every group: Group {
    if @names(group) {
      any first in result { is_same_group(first, group) }
    }
  }

  @spellings().by_key.map((_, same) => copy same[0])
}

pub fn Question.spells_a_group_twice(self) -> Bool {
  claim result == not @has_one_spelling_each()

  @spellings().by_key.any((_, same) => same.any(spelling => spelling != same[0]))
}

// Spells each group throughout as it was first spelled, so that names can be compared exactly.
pub fn Question.respelled(self) -> Question {
  // It's still the tutor's question, so groups that were different still are.
  claim result.title == @title and result.groups_have_members == @groups_have_members
  claim result.options == @options and result.key_option == @key_option
  claim result.statements.size == @statements.size
    and every at, statement in @statements { say_the_same(result.statements[at], statement) }

  claim result.conclusions.size == @conclusions.size and every at, conclusion in @conclusions {
    say_the_same(result.conclusions[at].statement, conclusion.statement)
      and result.conclusions[at].is_possibility == conclusion.is_possibility
      and result.conclusions[at].key == conclusion.key
  }

  claim result.has_one_spelling_each()

  spellings = @spellings()
  statements = @statements.map(statement => {
    spellings.respell_as_first(statement) else panic("the question names these groups")
  })

  conclusions = @conclusions.map(conclusion => Conclusion {
    ..conclusion,
    statement: spellings.respell_as_first(conclusion.statement)
      else panic("the question names these groups"),
  })

  Question { ..self, statements, conclusions }
}
