// The rules for a group's name: what it may be, when two names are one group, and how close two
// spellings of one group are.
import unicode

// ## What a name may be

// The name of a group, in the plural, such as "poets".
pub type Group = Text
  where is_name(it), "must have 1 to 60 printable characters, with no space at either end"

fn is_name(pasted: Str) -> Bool {
  text = without_marks(pasted)
  1 <= text.char_count() <= 60
    and text == unicode.trim(text)
    and not text.chars.any(char => char.is_unsafe_to_print())
}

// Drops the left-to-right and right-to-left marks, which often come with pasted text.
pub fn without_marks(name: Str) -> Text { name.replace("\u{200e}", "").replace("\u{200f}", "") }

// Whether it has more than invisible characters and spaces, as it must to be saved. This isn't a
// rule of `Group`, since an earlier build's questions still have to be read.
pub fn can_be_seen(name: Group) -> Bool { not name_key(name).is_empty() }

// ## When two names are one group

pub spec fn is_same_group(one: Group, other: Group) -> Bool { name_key(one) == name_key(other) }

// Names have the same key if they differ only in case, in spacing or in how an accent is encoded.
// A name that's pasted in often has characters that its reader can't see, or that a word processor
// put in place of a space, a hyphen or an apostrophe, so those make no difference either.
pub fn name_key(name: Str) -> Text {
  var plain = ""
  for char in name.chars {
    match char {
      '\u{2010}' | '\u{2011}' => plain.push('-')
      '\u{2018}' | '\u{2019}' => plain.push('\'')
      else => if not unicode.is_default_ignorable(char) { plain.push_char(char) }
    }
  }

  unicode.words(unicode.name_key(plain)).join(" ")
}

// ## How close two spellings of one group are

// The closest comes first, and each allows the differences before it.
pub type Difference = nothing | direction_marks | case_or_spaces | accent_encoding | more

pub fn difference(typed: Group, spelling: Group) -> Difference {
  if typed == spelling { return :nothing }
  if without_marks(typed) == without_marks(spelling) { return :direction_marks }
  (one, other) = (case_key(typed), case_key(spelling))
  if one == other { return :case_or_spaces }
  if unicode.nfc(one) == unicode.nfc(other) { :accent_encoding } else { :more }
}

// Names have the same key if they differ only in case, runs of ordinary spaces or direction marks.
pub fn case_key(name: Str) -> Text {
  unicode.fold_full(without_marks(name)).words().list().join(" ")
}
