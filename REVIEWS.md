# Reviews

## 2027-01-06, after "Name a last resort"
I found two small bugs, both in which names are refused. I found no other wrong timeline, pay, share
or candidate, and no panic.

### What I tried
- 12,000 generated teams against a separate Python model, around clock changes and other odd dates in
  13 zones, with every policy, windows, swaps, chains of reliefs, absences and last resorts. All agreed:
  7,382 reports as tables and JSON, 5,401 searches on those teams, and 4,618 refusals.
- About 110 odd inputs: repeated and misspelled fields, odd rates, times, zones and names, and files
  that were cut short, doubled or in other encodings. Also a link, a pipe, the command's own output
  as its input, and a full disk.
- The README's library sample from a new project, with a last resort, a round trip through JSON, a
  period of two minutes, and one that the clocks skip.
- Size. The example team over the years 0 to 9999 took 3.5 s, and ten years with 3,000 layers 0.8 s. A
  search with a whole year as its stretch took 2 to 8 s with 60 people, and 35 s with 500.

### Bugs
Each starts from examples/team.json, with `--from 2027-03-25 --to 2027-03-25`.

1. **A Turkish name and the same name in capitals count as two people.**
   - Input: replace every `Cy` with `Işık`, and every `Ann` with `IŞIK`. `Ali` and `ALİ` do the same.
   - Right answer: exit 1, "listed twice", as for `Ali` and `ALI`. NOTES.md says that names which differ
     only in case are refused, and that nobody is their own backup.
   - What it did: exit 0, with Işık first and IŞIK second all day, and separate pay of 48.00 and 12.00.
2. **A name that prints as a blank is accepted.** Few users would meet this.
   - Input: replace every `Cy` with `Ali`, and every `Ann` with `\u2800`, the blank Braille cell that
     people paste as an invisible character. Or replace every `Ann` with `Ali\u2800`.
   - Right answer: exit 1. NOTES.md says that names which show nothing, or differ only in invisible
     characters, are refused.
   - What it did: exit 0. Ali is first, and the second, who is paid 12.00, shows as a blank or as Ali.

### For the owner to decide
These follow the rules as they're written, but could hurt a user. I left out those that the owner has
settled: repeated hours, placeholders and speed.

- **Should the last resort's duty go back when it's passed to someone absent?** Add Flo to the example
  as its last resort. From 2027-03-28 12:00 until 18:00, have her swap with Bo, and make Bo absent. Those
  six hours are uncovered, because "everyone who could be called is absent", though Flo is neither
  absent nor relieved. Without the swap she covers them.
- **Should names that only look alike be refused?** `O'Neil` and `O’Neil` (a curly apostrophe) are
  accepted as two people, and so are `Ali` with a Latin A and with a Cyrillic one. If both are in
  `people`, one backs the other up, and stays on call during the other's absence.
