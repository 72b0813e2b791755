# Reviews

## 2027-01-06, after "Name a last resort"
I found two small bugs, both in which names are refused. I found no other wrong timeline, pay, share
or candidate, and no panic.

### What I tried
- 12,000 generated teams against a separate Python model, around clock changes and other odd dates in
  13 zones, with every policy, windows, swaps, chains of reliefs, absences and last resorts. All agreed:
  7,382 reports as tables and JSON, 5,401 searches on those teams, and 4,618 refusals.
- About 110 odd inputs: repeated and misspelled fields, odd rates, times, zones and names, and files
  that were cut short, doubled or in other encodings. Also a link, a pipe, the command's own output
  as its input, and a full disk.
- The README's library sample from a new project, with a last resort, a round trip through JSON, a
  period of two minutes, and one that the clocks skip.
- Size. The example team over the years 0 to 9999 took 3.5 s, and ten years with 3,000 layers 0.8 s. A
  search with a whole year as its stretch took 2 to 8 s with 60 people, and 35 s with 500.

### Bugs
Each starts from examples/team.json, with `--from 2027-03-25 --to 2027-03-25`.

1. **A Turkish name and the same name in capitals count as two people.**
   - Input: replace every `Cy` with `Işık`, and every `Ann` with `IŞIK`. `Ali` and `ALİ` do the same.
   - Right answer: exit 1, "listed twice", as for `Ali` and `ALI`. NOTES.md says that names which differ
     only in case are refused, and that nobody is their own backup.
   - What it did: exit 0, with Işık first and IŞIK second all day, and separate pay of 48.00 and 12.00.
2. **A name that prints as a blank is accepted.** Few users would meet this.
   - Input: replace every `Cy` with `Ali`, and every `Ann` with `\u2800`, the blank Braille cell that
     people paste as an invisible character. Or replace every `Ann` with `Ali\u2800`.
   - Right answer: exit 1. NOTES.md says that names which show nothing, or differ only in invisible
     characters, are refused.
   - What it did: exit 0. Ali is first, and the second, who is paid 12.00, shows as a blank or as Ali.

### For the owner to decide
These follow the rules as they're written, but could hurt a user. I left out those that the owner has
settled: repeated hours, placeholders and speed.

- **Should the last resort's duty go back when it's passed to someone absent?** Add Flo to the example
  as its last resort. From 2027-03-28 12:00 until 18:00, have her swap with Bo, and make Bo absent. Those
  six hours are uncovered, because "everyone who could be called is absent", though Flo is neither
  absent nor relieved. Without the swap she covers them.
- **Should names that only look alike be refused?** `O'Neil` and `O’Neil` (a curly apostrophe) are
  accepted as two people, and so are `Ali` with a Latin A and with a Cyrillic one. If both are in
  `people`, one backs the other up, and stays on call during the other's absence.

## 2027-01-06, a second look at the same code
I looked where the review above didn't, and found no new bug and no panic. Its two bugs are still open.

### What I tried
- All 598 zones, with a daily 02:30 handover through 2024, 2027, 2038 and 2100. The times in the table
  and the JSON agreed with Python's, given the same zone rules (2026f). Under the older 2025b, 15 zone
  names differ, in Canada, Cuba, Moldova, Morocco and Western Sahara.
- 1,065 files with one field or item deleted or given another shape, 22 spellings of a rate, a team
  inside another document, and layers, windows, absences and holidays listed twice.
- About 30 command lines, 39 pairs of like names, and names with line breaks or escape codes.
- Rounding of pay and shares at each minute of a holiday.
- From a caller of the library: the example's period cut in two at every minute (the hours add up, and
  the pay to a cent), 300 tied candidates, searches in a skipped hour and at the calendar's end, and
  round trips through JSON with extreme rates, dates and turns.
- Other shapes of large team, with 60 people: 40,000 old swaps and reliefs, 10,950 nightly absences, and a
  chain of 30 reliefs. Each took at most 2 s. A year-long search with hourly turns took 11 s.

### For the owner to decide
None of these gives a warning. Each starts from examples/team.json, and pay is for 2027-03-22 to 03-31.

- **Should a swap move the places that someone holds as a reliever?** Add Flo, and have her relieve Cy for
  all of 03-25, so that she's first and Ann second. A swap between Flo and Bo from 12:00 until 18:00 then
  changes nothing: Flo stays first. A swap between Flo and Ann instead leaves Flo first, and makes Bo
  second, though he agreed to neither change. That follows from "swaps are made first", but the two
  people think that they've traded. A relief of Flo by Bo does work.
- **Should README.md say how to add someone to a rotation?** Adding Flo to `people` and to the end of the
  weekly layer deals every past turn again. Cy's pay falls from 234.00 to 0.00, and Flo gets 264.00, even
  if she only joins in April. Giving the old layer an `ends` and starting a new one then keeps March's pay.
- **Should a zone such as `EST` be refused?** It has no summer time, nor have `MST` and `GMT`. A New York
  team that writes it gets JSON times an hour late all summer: Dee is first until 17:00 UTC on 03-28, an
  hour into her absence. `PST` and `CST` are refused. `Etc/GMT+2` is accepted, and is two hours behind UTC.
- **Should README.md tell callers to read a team only with `Team.from_json`?** Stet's usual
  `json.decode<Team>` works too, but skips unknown fields. With `absences` misspelled `absenses`, the report
  ignores both absences, and pays Eve 220.50 in place of 79.50. `Team.from_json` refuses that file.
- **Should a Greek name and its capitals be one person?** Greek drops accents in capitals, and `Νίκος` and
  `ΝΙΚΟΣ` are accepted as two people, one the other's backup. It could be settled along with bug 1 above.
