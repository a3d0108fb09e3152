// The four kinds of statement that questions are made of.
import json { Json }
import ./meaning { World, is_true }
import ./names { Group, without_marks }
import ./wording

pub type Form = all_are | none_are | some_are | some_are_not

pub Form is Json {
  all_are as "all"
  none_are as "no"
  some_are as "some"
  some_are_not as "some_not"
}

pub data Statement is Json { form: Form, subject: Group, predicate: Group }

pub type Verdict = certain | impossible | undecided
pub Verdict is Json

pub fn Statement.without_marks(self) -> Statement {
  Statement { ..self, subject: without_marks(@subject), predicate: without_marks(@predicate) }
}

// A particular statement says that somebody exists. The others are about everybody.
pub fn Statement.is_particular(self) -> Bool { @form is :some_are | :some_are_not }

pub fn Statement.in_words(self) -> Text {
  claim result == wording.words(self)

  match @form {
    :all_are => "all {@subject} are {@predicate}"
    :none_are => "no {@subject} are {@predicate}"
    :some_are => "some {@subject} are {@predicate}"
    :some_are_not => "some {@subject} are not {@predicate}"
  }
}

pub fn Statement.as_possibility(self) -> Text {
  claim result == wording.possibility_words(self)

  match @form {
    :all_are => "all {@subject} being {@predicate} is a possibility"
    :none_are => "no {@subject} being {@predicate} is a possibility"
    :some_are => "some {@subject} being {@predicate} is a possibility"
    :some_are_not => "some {@subject} not being {@predicate} is a possibility"
  }
}

// The statement that's true just when this one is false.
pub fn Statement.denial(self) -> Statement {
  claim every world: World { is_true(result, world) != is_true(self, world) }

  form: Form = match @form {
    :all_are => :some_are_not
    :none_are => :some_are
    :some_are => :none_are
    :some_are_not => :all_are
  }

  Statement { ..self, form }
}
