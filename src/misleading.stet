// Finds names that would make a question read as one thing, and be marked as another.
import ./questions { Question, name_key }
import ./statements { Group }

// "Some poets are not teachers" mustn't turn out to be about a group named "not teachers".
fn is_negated(key: Str) -> Bool { key == "not" or key.starts_with("not ") }

pub spec fn has_negated_name(question: Question) -> Bool {
  any group: Group { question.names(group) and is_negated(name_key(group)) }
}
