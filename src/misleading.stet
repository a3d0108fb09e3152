// Finds names that would make a question read as one thing, and be marked as another.
import json { Json }
import ./names { Group, name_key }
import ./questions { Question }

pub type Code = negated_name | similar_names
pub data NameProblem is Json { code: Code, names: List<Group> }

// "Some poets are not teachers" mustn't turn out to be about a group named "not teachers".
fn is_negated(key: Str) -> Bool { key == "not" or key.starts_with("not ") }

pub spec fn has_negated_name(question: Question) -> Bool {
  any group: Group { question.names(group) and is_negated(name_key(group)) }
}

pub fn negated_names(question: Question) -> List<Group> {
  claim result.is_empty() == not has_negated_name(question)

  question.distinct_groups().filter(group => is_negated(name_key(group)))
}

// This knows only the regular plurals, so not "man" and "men".
fn is_plural_of(key: Str, singular: Str) -> Bool {
  key.strip_prefix(singular) is some("s" | "es")
    or (singular.strip_suffix("y") is some(stem) and key.strip_prefix(stem) is some("ies"))
}

pub spec fn has_similar_names(question: Question) -> Bool {
  any one: Group {
    any other: Group {
      question.names(one) and question.names(other) and is_plural_of(name_key(other), name_key(one))
    }
  }
}

spec fn are_similar(one: Str, other: Str) -> Bool {
  is_plural_of(one, other) or is_plural_of(other, one)
}

// Each pair has its singular first, and the pairs are in the order of their earlier names.
pub fn similar_names(question: Question) -> List<(Group, Group)> {
  claim result.is_empty() == not has_similar_names(question)

  groups = question.distinct_groups()
  keys = groups.map(group => name_key(group))
  var pairs = List<(Group, Group)>()
  for first in 0..keys.size {
    invariant if not pairs.is_empty() { has_similar_names(question) }
    invariant if pairs.is_empty() {
      every done in 0..first {
        every other in done..keys.size { not are_similar(keys[done], keys[other]) }
      }
    }

    for second in first..keys.size {
      if is_plural_of(keys[second], keys[first]) { pairs.push((groups[first], groups[second])) }
      if is_plural_of(keys[first], keys[second]) { pairs.push((groups[second], groups[first])) }
    }
  }

  pairs
}

pub fn name_problems(question: Question) -> List<NameProblem> {
  negated = negated_names(question).map(name => NameProblem { code: :negated_name, names: [name] })
  negated + similar_names(question).map(((singular, plural)) => {
    NameProblem { code: :similar_names, names: [singular, plural] }
  })
}
