import random
import ./helpers { example, example_with, relief, span, wall_time, weekend_window }

fn complaint(part: Str, replacement: Str) -> Text {
  {
    team = Team.from_json(example_with(part, replacement))
    team.validate()
    _ = team.time_zone()
  } catch e {
    return "{e}"
  }

  "accepted"
}

test "a team reads back as it was written" {
  team = Team.from_json(example)
  team.validate()
  expect team.schedule.layers.size == 2 and team.pay.second.holiday == 1.25
  expect Team.from_json(json.encode(team)) == team
}

test "a team with any layers reads back as it was written" (drawn: List<layers.Layer>) {
  var team = Team.from_json(example)
  team.schedule.layers = drawn
  expect Team.from_json(json.encode(team)) == team
}

test "a name has to be one of the people, wherever it's used" {
  expect complaint(`["Dee", "Eve"]`, `["Dee", "Eva"]`)
    == `"schedule.layers[0]": Eva isn't one of the people`
  expect complaint(`["Cy", "Bo"]`, `["Cy", "bo"]`)
    == `"schedule.swaps[0]": bo isn't one of the people`
  expect complaint(`"person": "Dee"`, `"person": "Di"`)
    == `"schedule.absences[1]": Di isn't one of the people`
}

test "a last resort is one of the people, or null for none" {
  (value, why) = each(
    (`"Ann"`, "accepted"),
    ("null", "accepted"),
    (`"Zed"`, `"schedule.last_resort": Zed isn't one of the people`),
    (`"ann"`, `"schedule.last_resort": ann isn't one of the people`),
    (`""`, `"schedule.last_resort": can't be blank`),
  )

  expect complaint(`"when_absent"`, `"last_resort": ` + value + `, "when_absent"`) == why
}

test "nobody is listed twice, however they're spelled" {
  expect complaint(`"Cy", "Dee"`, `"Cy", "cy", "Dee"`) == `"people": cy is listed twice`
}

// A soft hyphen, joiners, direction marks, a variation selector, a byte-order mark and a tag.
const unseen =
  "\u{ad}\u{34f}\u{61c}\u{200b}\u{200d}\u{200e}\u{202c}\u{2069}\u{fe0f}\u{feff}\u{e0041}"

// What prints as a gap: all of Unicode's white space, and the blank Braille cell.
const spaces =
  " \t\n\u{b}\u{c}\r\u{85}\u{a0}\u{1680}\u{2000}\u{2001}\u{2002}\u{2003}\u{2004}\u{2005}"
    + "\u{2006}\u{2007}\u{2008}\u{2009}\u{200a}\u{2028}\u{2029}\u{202f}\u{205f}\u{3000}\u{2800}"

fn add_some(edit text: Text, choices: Str, at_least: Int, edit rng: random.Rng) {
  chars = choices.char_list()
  for _ in 0..at_least + rng.below(2) { text.push_char(chars[rng.below(chars.size)]) }
}

// Returns text that a person would read as the same name.
fn disguised(name: Str, edit rng: random.Rng) -> Text {
  forms: List<Text> = [name, " {name} ", unicode.upper(name), unicode.nfd(name)]
  var text = ""
  add_some(edit text, unseen, 0, edit rng)
  for char in forms[rng.below(forms.size)].chars {
    if char == ' ' { add_some(edit text, spaces, 1, edit rng) } else { text.push_char(char) }
    add_some(edit text, unseen, 0, edit rng)
  }

  text
}

test "two names are one person just when they read the same" (seed: Int) {
  names = ["Jo Ann", "Joann", "Zoë", "Zoe", "علی رضا", "李 明"]
  (one, other) = (each(names), each(names))
  var rng = random.new(seed)
  people: List<Name> = [disguised(one, edit rng), disguised(other, edit rng)]
  if one == other {
    expect check_people(people) fails :listed_twice(_)
  } else {
    check_people(people)
  }
}

fn are_one_person(one: Name, other: Name) -> Bool {
  check_people([one, other]) catch _ { return true }
  false
}

test "whatever prints as a gap counts as a space, wherever it is in a name" {
  gap = each(spaces.char_list())
  expect Name.of("{gap}") is none and Name.of(" {gap}\u{200e}{gap}") is none
  expect are_one_person("Jo Lee", "{gap}Jo{gap}{gap}Lee{gap}")
  expect not are_one_person("JoLee", "Jo{gap}Lee")
}

test "a Braille cell that has dots can be seen" {
  cell = Char.of(u32(each(0x2801..=0x28ff))) else panic("it's a character")
  expect Name.of("{cell}") is not none and not are_one_person("Ali", "Ali{cell}")
}

fn turkish_capitals(name: Str) -> Text { unicode.upper(name.replace("i", "İ")) }

fn turkish_lower_case(name: Str) -> Text { unicode.lower(name.replace("I", "ı").replace("İ", "i")) }

test "no change of case makes a second person, in any alphabet" {
  for code in 0..0x2_0000 {  // No letter beyond these has a case.
    letter = Char.of(u32(code)) else continue
    if unicode.upper("{letter}") == unicode.lower("{letter}") { continue }

    name: Name = "{letter}"
    for typed in [unicode.nfc(name), unicode.nfd(name)] {
      for other in [
        unicode.upper(typed),
        unicode.lower(typed),
        turkish_capitals(typed),
        turkish_lower_case(typed),
      ] {
        expect (name, other, are_one_person(name, other)) == (name, other, true)
      }
    }
  }
}

// None, the acute, the diaeresis, those two together, and those of older Greek.
const accents: List<Text> = [
  "",
  "\u{301}",
  "\u{308}",
  "\u{308}\u{301}",
  "\u{300}",
  "\u{313}",
  "\u{314}\u{342}",
]

test "an accent tells names apart unless it's on a Greek letter, however it's typed" {
  (letters, is_greek) = each(("αεηιουωρΑΕΗΙΟΥΩΡ", true), ("aeiıİIouеиі", false))
  (accent, other_accent) = (each(accents), each(accents))
  for letter in letters.chars {
    // The letter's neighbors are from two alphabets, and make no difference.
    one = unicode.nfc("Ω{letter}{accent}n")
    expect are_one_person(one, "Ω{letter}{other_accent}n") == (is_greek or accent == other_accent)
  }
}

test "a dot tells names apart unless it's the one of an i" {
  expect are_one_person("Ali", each("Alı", "ALI\u{307}", "Ali\u{307}", "ALİ\u{307}"))
  expect are_one_person("Thị", "THİ\u{323}")
  expect not are_one_person("Thị", "Thi") and not are_one_person("Miż", "Miz")
  expect not are_one_person("Alí", "Alí\u{307}")
}

test "an iota under a Greek letter is a letter too, as in its capitals" {
  expect are_one_person("Ἡρῴδης", "ΗΡΩΙΔΗΣ") and not are_one_person("Ἡρῴδης", "Ηρώδης")
}

test "a name that shows nothing is refused" (seed: Int) {
  var rng = random.new(seed)
  expect Name.of(disguised("", edit rng)) is none
}

test "the zone has to exist" {
  expect complaint("London", "Londres")
    == `"zone": Europe/Londres isn't a time zone, such as Europe/London`
}

test "the same two people can swap back to back, but not twice at once" {
  monday = Swap { between: ("Ann", "Bo"), during: span("2027-03-01 09:00", "2027-03-02 09:00") }
  tuesday = Swap { between: ("Bo", "Ann"), during: span("2027-03-02 09:00", "2027-03-03 09:00") }
  check_swaps([monday, tuesday, Swap { ..monday, between: ("Ann", "Cy") }])
  expect check_swaps([monday, monday]) fails :swaps_cancel_out(0, 1)
  expect check_swaps([
    tuesday,
    monday,
    Swap { ..tuesday, during: monday.during },
  ]) fails :swaps_cancel_out(1, 2)
}

test "a value that makes no sense is refused, with its place" {
  expect complaint(`"backup_only"`, `"skip"`)
    == `"schedule.when_absent": must be next_in_rotation, layer_below or backup_only`
  expect complaint("2027-03-28 18:00", "2027-03-28 12:00")
    == `"schedule.absences[1].during": must end after it starts`
  expect complaint("Mon 09:00", "Fri 18:00")
    == `"schedule.layers[0].only[0]": can't start and end at the same time`
  expect complaint(`["Cy", "Bo"]`, `["Bo", "Bo"]`)
    == `"schedule.swaps[0]": must be between two different people`
  expect complaint(`["Dee", "Eve"]`, `[]`) == `"schedule.layers[0].people": must name someone`
  expect complaint(`"1w"}`, `"1w", "ends": "2027-01-01 00:00"}`)
    == `"schedule.layers[1]": must end after it starts`
  expect complaint("0.50", "-0.50") == `"pay.second.weekday": can't be negative`
  expect complaint(`"Cy", "Dee"`, `"Cy", " ", "Dee"`) == `"people[3]": can't be blank`
}

test "an empty list of windows is refused, even in a layer that's hidden or has ended" {
  why = "must have a window, or be left out for all week"
  ended = `{"people": ["Ann"], "starts": "2026-01-05 09:00", "turn": "1w", `
    + `"ends": "2026-02-02 09:00", "only": []}`
  expect complaint(weekend_window, "") == `"schedule.layers[0].only": ` + why
  expect complaint(`"1w"}`, `"1w", "only": []}`) == `"schedule.layers[1].only": ` + why
  expect complaint(`"1w"}`, `"1w"}, ` + ended) == `"schedule.layers[2].only": ` + why
}

test "a layer's end may be null, but its windows may not" {
  expect Team.from_json(example_with(`"1w"}`, `"1w", "ends": null}`)) == Team.from_json(example)
  expect complaint(`"1w"}`, `"1w", "only": null}`) == `"schedule.layers[1].only": is null`
}

test "a layer can end a minute after it starts, but not as it starts" {
  expect complaint(`"1w"}`, `"1w", "ends": "2027-01-04 09:01"}`) == "accepted"
  expect complaint(`"1w"}`, `"1w", "ends": "2027-01-04 09:00"}`)
    == `"schedule.layers[1]": must end after it starts`
}

test "a misspelled field is refused" {
  expect complaint(`"absences"`, `"absenses"`).contains("absenses isn't allowed here")
  expect complaint(`"only"`, `"onyl"`).contains("onyl isn't allowed here")
}

test "a relief has to name two different people of the team" {
  (names, why) = each(
    (`"person": "Ann", "by": "Ann"`, "must be by someone else"),
    (`"person": "Ann", "by": "Zed"`, "Zed isn't one of the people"),
    (`"person": "Zed", "by": "Ann"`, "Zed isn't one of the people"),
  )

  during = `"during": {"from": "2027-03-25 12:00", "until": "2027-03-25 18:00"}`
  reliefs = `[{"person": "Cy", "by": "Dee", ` + during + "}, \{{names}, {during}}]"
  expect complaint(`"absences"`, `"reliefs": ` + reliefs + `, "absences"`)
    == `"schedule.reliefs[1]": ` + why
}

test "someone can be relieved back to back, but not twice at once" {
  thursday = relief("Cy", "Dee", "03-25 00:00", "03-26 00:00")
  friday = relief("Cy", "Bo", "03-26 00:00", "03-27 00:00")
  check_overlaps([friday, thursday, Relief { ..thursday, person: "Ann" }])
  expect check_overlaps([thursday, thursday]) fails :reliefs_overlap(0, 1)
  expect check_overlaps([
    thursday,
    friday,
    relief("Cy", "Ann", "03-26 23:59", "03-28 00:00"),
  ]) fails :reliefs_overlap(1, 2)
}

test "a loop is blamed on a relief that's in it, and not on one that leads into it" {
  expect check_loops([
    relief("Ann", "Bo", "03-25 12:00", "03-26 00:00"),
    relief("Bo", "Cy", "03-25 00:00", "03-26 00:00"),
    relief("Cy", "Bo", "03-25 06:00", "03-26 00:00"),
  ]) fails Problem.reliefs_loop(1, wall_time("2027-03-25 12:00"))
}

test "reliefs that would go round are accepted if they're never all in force at once" {
  check_loops([
    relief("Ann", "Bo", "03-25 00:00", "03-25 12:00"),
    relief("Bo", "Cy", "03-25 06:00", "03-25 18:00"),
    relief("Cy", "Ann", "03-25 12:00", "03-26 00:00"),
  ])
}
