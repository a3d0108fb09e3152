// Finds names that would make a question read as one thing, and be marked as another.
import json { Json }
import ./questions { Question, name_key }
import ./statements { Group }

pub type Code = negated_name
pub data NameProblem is Json { code: Code, names: List<Group> }

// "Some poets are not teachers" mustn't turn out to be about a group named "not teachers".
fn is_negated(key: Str) -> Bool { key == "not" or key.starts_with("not ") }

pub spec fn has_negated_name(question: Question) -> Bool {
  any group: Group { question.names(group) and is_negated(name_key(group)) }
}

pub fn negated_names(question: Question) -> List<Group> {
  claim result.is_empty() == not has_negated_name(question)

  question.distinct_groups().filter(group => is_negated(name_key(group)))
}

// This knows only the regular plurals, so not "man" and "men".
fn is_plural_of(key: Str, singular: Str) -> Bool {
  key.strip_prefix(singular) is some("s" | "es")
    or (singular.strip_suffix("y") is some(stem) and key.strip_prefix(stem) is some("ies"))
}

pub spec fn has_similar_names(question: Question) -> Bool {
  any one: Group {
    any other: Group {
      question.names(one) and question.names(other) and is_plural_of(name_key(other), name_key(one))
    }
  }
}

pub fn name_problems(question: Question) -> List<NameProblem> {
  negated_names(question).map(name => NameProblem { code: :negated_name, names: [name] })
}
