// What a name is, and when two names are the same person's.
import unicode

pub type Name = Text where not visible_part(it).is_blank(), "can't be blank"

pub spec fn are_different_people(people: [Name]) -> Bool {
  every later, person in people {
    every earlier in 0..later { person_key(people[earlier]) != person_key(person) }
  }
}

// Names have the same key if they differ only in case, in spacing or in what can't be seen.
pub fn person_key(name: Str) -> Text {
  fold_turkish_and_greek(unicode.name_key(unicode.words(visible_part(name)).join(" ")))
}

// It prints as a space does, though Unicode calls it a symbol.
const blank_braille_cell: Char = '\u{2800}'

// Leaves out the characters that take no room, such as the direction marks in pasted text, and
// makes a space of each blank Braille cell.
fn visible_part(text: Str) -> Text {
  var visible = ""
  for char in text.chars {
    if unicode.is_default_ignorable(char) { continue }
    visible.push_char(if char == blank_braille_cell { ' ' } else { char })
  }

  visible
}

const dot_above: Char = '\u{307}'

// Unicode's usual rules miss that Turkish pairs i with İ and ı with I, and that Greek drops its
// accents in capitals. The key is in lower case, where İ has become an i and a dot.
fn fold_turkish_and_greek(key: Str) -> Text {
  if key.is_ascii() { return key }

  // In this form, each letter is followed by its accents, as separate marks.
  chars = unicode.nfd(key.replace("ı", "i")).char_list()
  var folded = "", at = 0
  while at < chars.size {
    marks = leading_marks(chars[at + 1..])
    add_letter(edit folded, chars[at], marks)
    at += 1 + marks.size
  }

  folded
}

fn leading_marks(chars: [Char]) -> [Char] {
  chars[..chars.find_where(char => unicode.category(char) is not :nonspacing_mark) else chars.size]
}

// Adds the letter, and those of its marks that tell names apart.
fn add_letter(edit folded: Text, letter: Char, marks: [Char]) {
  folded.push_char(letter)
  if marks.is_empty() or is_greek_letter(letter) { return }

  // A dot is part of an i, unless it's on top of another accent.
  dots_end = if letter == 'i' { marks.find_where(is_accent_above) else marks.size } else { 0 }
  for at, mark in marks {
    if mark != dot_above or at >= dots_end { folded.push_char(mark) }
  }
}

fn is_greek_letter(char: Char) -> Bool {
  unicode.is_letter(char) and unicode.script(char) is :greek
}

fn is_accent_above(mark: Char) -> Bool { mark != dot_above and not sorts_before_dot(mark) }

// A mark below a letter is put between that letter and its dot, in whatever order they were typed.
fn sorts_before_dot(mark: Char) -> Bool { unicode.nfd("{dot_above}{mark}") == "{mark}{dot_above}" }
