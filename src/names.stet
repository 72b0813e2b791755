// What a name is, and when two names are the same person's.
import unicode

pub type Name = Text where not visible_part(it).is_blank(), "can't be blank"

pub spec fn are_different_people(people: [Name]) -> Bool {
  every later, person in people {
    every earlier in 0..later { person_key(people[earlier]) != person_key(person) }
  }
}

// Names have the same key if they differ only in case, in spacing or in what can't be seen.
pub fn person_key(name: Str) -> Text {
  fold_turkish_and_greek(unicode.name_key(unicode.words(visible_part(name)).join(" ")))
}

// It prints as a space does, though Unicode calls it a symbol.
const blank_braille_cell: Char = '\u{2800}'

// Leaves out the characters that take no room, such as the direction marks in pasted text, and
// makes a space of each blank Braille cell.
fn visible_part(text: Str) -> Text {
  var visible = ""
  for char in text.chars {
    if unicode.is_default_ignorable(char) { continue }
    visible.push_char(if char == blank_braille_cell { ' ' } else { char })
  }

  visible
}

const dot_above: Char = '\u{307}'

// Unicode's usual rules miss that Turkish pairs i with İ and ı with I, and that Greek drops its
// accents in capitals. The key is in lower case, where İ has become an i and a dot.
fn fold_turkish_and_greek(key: Str) -> Text {
  var folded = "", is_on_greek = false, is_on_i = false
  for char in unicode.nfd(key.replace("ı", "i")).chars {
    if unicode.category(char) is not :nonspacing_mark {
      is_on_greek = unicode.is_letter(char) and unicode.script(char) is :greek
      is_on_i = char == 'i'
    } else if is_on_greek or (is_on_i and char == dot_above) {
      continue
    } else if not sorts_before_dot(char) {
      is_on_i = false  // A later dot would be on top of this accent.
    }

    folded.push_char(char)
  }

  folded
}

// A mark below a letter is put between that letter and its dot, in whatever order they were typed.
fn sorts_before_dot(mark: Char) -> Bool { unicode.nfd("{dot_above}{mark}") == "{mark}{dot_above}" }
