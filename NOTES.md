# Notes

## Rules that always hold
1. Every minute has exactly one first responder, or is reported as uncovered.
2. Nobody is their own backup.
3. Nobody is on call while they're absent or relieved.
4. A swap or a relief changes nothing outside its own stretch, so it never shifts the turns that come
   after it.
5. While a layer applies, neither place is left empty if the last resort, or someone whom the policy
   may call, is there to take it.
6. Naming a last resort takes no place from anyone. Whoever is first or second without one has that
   same place with one.
7. No layer applies all week because its list of windows was empty.
8. Each person is paid for just the time that they were on call, to the nearest cent.
9. Adding the relief for any listed candidate is accepted, and gives just the figures that were shown.
10. No two of `people` differ only in case, in spacing or in what can't be seen.

## Other rules

### Layers
- `"only": []` is refused even in a layer that's hidden or has ended. So is `"only": null`, which is how
  some programs write an empty list. `"ends": null` means no end.
- If the top rotation has only one person, the layer below supplies the backup.
- Turns follow the wall clock, so a 09:00 handover stays at 09:00 when the clocks change.
- A layer's turns keep passing while it's hidden by another, or outside its windows.
- Someone who is listed twice in a layer gets two turns.
- A missed turn isn't made up later.
- A minute with a first and no second isn't uncovered. No minute has a second alone.
- Each gap says whether no layer applied, or everyone who could be called was absent, including any
  last resort.

### Swaps and reliefs
- A swap or a relief applies in every layer, and may bring in someone who is in none.
- Overlapping swaps are made in the order that they're listed. Two between the same people are
  refused even in a chain, such as Ann with Bo, Bo with Cy, Ann with Bo.
- If a reliever is relieved too, the places and any last resort's duty pass along the chain, in
  whatever order it's listed.
- What's passed to someone who is absent doesn't go back. The policy treats those places as any absent
  person's, and nobody has the last resort's duty. A gap that's left says that everyone who could be
  called is absent.
- Reliefs and candidates are checked by the wall clock, so an overlap, a loop or an absence counts
  even if it's only in an hour that the clocks skip. An overlap or a loop counts outside the period too.
- A search is refused if the report would be, or if any candidate's relief would make someone's pay
  too large to work out.

### Pay
- Standby and a candidate's figures count the time that passes, so the night when the clocks go back
  pays an hour more.
- Days run from midnight to midnight. If the clocks go back across midnight after it has struck, the
  repeated time is paid as the new day.
- A holiday on a weekend is paid as a holiday only.
- Rates have up to four decimal places. Each person's total is rounded once to two, with a half
  rounding up.
- A share of holidays is the part of the period's holiday time that a person spent on call, given
  separately for first and second. It's out of all that time, including any that was uncovered. It's
  rounded to 0.1%, so shares may not add up to 100%. A period without holidays has no shares.

### Names and dates
- A name is printed as it was written, and is refused if it shows nothing. For that check and for
  rule 10, invisible characters don't count, nor does the kind or number of spaces around a word, and
  the blank Braille cell, U+2800, is a space. `i`, `ı`, `I` and `İ` are one letter. Accents on Greek
  letters don't count, however they're typed, and that includes a diaeresis or a breathing, but an iota
  under a letter counts as an iota after it. Other accents tell names apart, and so do letters from
  different alphabets that only look alike.
- The period has to lie within the years 0 to 9999, in the team's zone and in UTC. The last day that
  the command takes is 9999-12-30.
- Time zone rules are built into the program, so a country's change of rules needs a new build.
