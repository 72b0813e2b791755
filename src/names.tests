import random
import ./helpers { example }
import ./schedule { Schedule }
import ./team { Problem, Team }

const unscheduled = Team {
  ..Team.from_json(example),
  schedule: Schedule { layers: [], when_absent: :backup_only },
}

// Says whether a team that lists both is refused for having someone twice.
fn are_one_person(one: Name, other: Name) -> Bool {
  Team { ..unscheduled, people: [one, other] }.validate() catch Problem.listed_twice(_) {
    return true
  }

  false
}

// A soft hyphen, joiners, direction marks, a variation selector, a byte-order mark and a tag.
const unseen =
  "\u{ad}\u{34f}\u{61c}\u{200b}\u{200d}\u{200e}\u{202c}\u{2069}\u{fe0f}\u{feff}\u{e0041}"

// What prints as a gap: all of Unicode's white space, and the blank Braille cell.
const spaces =
  " \t\n\u{b}\u{c}\r\u{85}\u{a0}\u{1680}\u{2000}\u{2001}\u{2002}\u{2003}\u{2004}\u{2005}"
    + "\u{2006}\u{2007}\u{2008}\u{2009}\u{200a}\u{2028}\u{2029}\u{202f}\u{205f}\u{3000}\u{2800}"

// None, the acute, the diaeresis, those two together, and those of older Greek.
const accents: List<Text> = [
  "",
  "\u{301}",
  "\u{308}",
  "\u{308}\u{301}",
  "\u{300}",
  "\u{313}",
  "\u{314}\u{342}",
]

fn add_some(edit text: Text, choices: Str, at_least: Int, edit rng: random.Rng) {
  chars = choices.char_list()
  for _ in 0..at_least + rng.below(2) { text.push_char(chars[rng.below(chars.size)]) }
}

// Returns text that a person would read as the same name.
fn disguised(name: Str, edit rng: random.Rng) -> Text {
  forms: List<Text> = [name, " {name} ", unicode.upper(name), unicode.nfd(name)]
  var text = ""
  add_some(edit text, unseen, 0, edit rng)
  for char in forms[rng.below(forms.size)].chars {
    if char == ' ' { add_some(edit text, spaces, 1, edit rng) } else { text.push_char(char) }
    add_some(edit text, unseen, 0, edit rng)
  }

  text
}

fn turkish_capitals(name: Str) -> Text { unicode.upper(name.replace("i", "İ")) }

fn turkish_lower_case(name: Str) -> Text { unicode.lower(name.replace("I", "ı").replace("İ", "i")) }

test "two names are one person just when they read the same" (seed: Int) {
  distinct = ["Jo Ann", "Joann", "Zoë", "Zoe", "علی رضا", "李 明"]
  (one, other) = (each(distinct), each(distinct))
  var rng = random.new(seed)
  expect are_one_person(disguised(one, edit rng), disguised(other, edit rng)) == (one == other)
}

test "a name that shows nothing is refused" (seed: Int) {
  var rng = random.new(seed)
  expect Name.of(disguised("", edit rng)) is none
}

test "whatever prints as a gap counts as a space, wherever it is in a name" {
  gap = each(spaces.char_list())
  expect Name.of("{gap}") is none and Name.of(" {gap}\u{200e}{gap}") is none
  expect are_one_person("Jo Lee", "{gap}Jo{gap}{gap}Lee{gap}")
  expect not are_one_person("JoLee", "Jo{gap}Lee")
}

test "a Braille cell that has dots can be seen" {
  cell = Char.of(u32(each(0x2801..=0x28ff))) else panic("it's a character")
  expect Name.of("{cell}") is not none and not are_one_person("Ali", "Ali{cell}")
}

test "no change of case makes a second person, in any alphabet" {
  for code in 0..0x2_0000 {  // No letter beyond these has a case.
    letter = Char.of(u32(code)) else continue
    if unicode.upper("{letter}") == unicode.lower("{letter}") { continue }

    name: Name = "{letter}"
    for typed in [unicode.nfc(name), unicode.nfd(name)] {
      for other in [
        unicode.upper(typed),
        unicode.lower(typed),
        turkish_capitals(typed),
        turkish_lower_case(typed),
      ] {
        expect (name, other, are_one_person(name, other)) == (name, other, true)
      }
    }
  }
}

test "an accent tells names apart unless it's on a Greek letter, however it's typed" {
  (letters, is_greek) = each(("αεηιουωρΑΕΗΙΟΥΩΡ", true), ("aeiıİIouеиі", false))
  (accent, other_accent) = (each(accents), each(accents))
  for letter in letters.chars {
    // The letter's neighbors are from two alphabets, and make no difference.
    one = unicode.nfc("Ω{letter}{accent}n")
    expect are_one_person(one, "Ω{letter}{other_accent}n") == (is_greek or accent == other_accent)
  }
}

test "a dot tells names apart unless it's the one of an i" {
  expect are_one_person("Ali", each("Alı", "ALI\u{307}", "Ali\u{307}", "ALİ\u{307}"))
  expect are_one_person("Thị", "THİ\u{323}")
  expect not are_one_person("Thị", "Thi") and not are_one_person("Miż", "Miz")
  expect not are_one_person("Alí", "Alí\u{307}")
}

test "an iota under a Greek letter is a letter too, as in its capitals" {
  expect are_one_person("Ἡρῴδης", "ΗΡΩΙΔΗΣ") and not are_one_person("Ἡρῴδης", "Ηρώδης")
}
