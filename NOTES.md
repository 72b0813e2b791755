# Notes

## Open questions
- Should more zones be refused? `Greenwich` and `Etc/Greenwich` are `GMT` by another name, so they're an
  hour late in London's summer, as `HST` is in the Aleutians'. `CET` in Algiers or Tunis, and `EET` in
  Tripoli or Kaliningrad, add a summer time that those places don't have. All are accepted, since the
  owner's rule refuses only `EST`, `MST` and names with `GMT`.
- Should rule 13 cover characters that only some fonts leave blank, such as U+FFF9 or U+1D159? They still
  tell names apart, since the owner named only U+2800, and asked that other teams keep their answers.

## Rules that always hold
1. Every minute has exactly one first responder, or is reported as uncovered.
2. Nobody is their own backup.
3. Nobody is on call while absent.
4. A swap changes nothing outside its own stretch, so it never shifts the turns that come after it.
5. A minute is never left uncovered while someone whom the policy may call is there to take it.
6. Each person is paid for just the time that they were on call, to the nearest cent.
7. No layer applies all week because its list of windows was empty.
8. Nobody is on call while they're relieved.
9. A relief changes nothing outside its own stretch.
10. Adding the relief for any listed candidate is accepted, and gives just the figures that were shown.
11. Naming a last resort takes no place from anyone. Whoever is first or second without one has that
    same place with one.
12. While a layer applies, no place is left empty that the last resort is there to take.
13. No two of `people` differ only in case, in spacing or in what can't be seen.

## Other rules
- An empty list of windows is refused in any layer, even one that's hidden or has ended. So is
  `"only": null`, which is how some programs write an empty list. `"ends": null` means no end.
- The second is the next different person in the top rotation. If that rotation has only one person,
  the layer below supplies the backup.
- Turns follow the wall clock, so a 09:00 handover stays at 09:00 when the clocks change.
- A time that the clocks skip means the moment of the jump. One that they repeat means its first
  showing, so nothing can start or end in the second pass through that hour.
- A layer's turns keep passing while it's hidden by another, or outside its windows.
- Someone who is listed twice in a layer gets two turns.
- A missed turn isn't made up later.
- A swap works both ways, so someone who swaps with their backup becomes the backup. Being
  unreachable takes an absence too.
- A swap applies in every layer, and may bring in someone who is in none. It can't put anyone on
  call where no layer applies.
- An absence beats a swap: someone who is swapped in while absent is skipped by the policy.
- Overlapping swaps are made in the order that they're listed. Two between the same people are
  refused even in a chain, such as Ann with Bo, Bo with Cy, Ann with Bo.
- Swaps are made first, then reliefs, then the policy skips the absent, and then the last resort
  fills in.
- A reliever takes every place that the relieved person has in every layer, and keeps their own. If
  the reliever is relieved too, the places pass along the chain, in whatever order it's listed.
- If the reliever is absent, the policy treats those places as any absent person's. It never calls
  the relieved person, and a gap that's left says that everyone who could be called is absent.
- A relief is refused if it has an unknown name, is by the same person, overlaps another of that
  person's, or is part of a loop at any minute, even outside the period.
- Reliefs and candidates are checked by the wall clock, so an overlap, a loop or an absence counts
  even if it's only in an hour that the clocks skip. A candidate's figures are time that passes.
- A search is refused if the report would be, or if any candidate's relief would make someone's pay
  too large to work out.
- Rules 2 and 3 hold for the last resort too. One who is absent isn't called, so the gap or the
  missing second stays. One who is already first has no second.
- Swaps and reliefs pass the last resort's duty on in the same order, and along the same chains, as a
  place in a layer. If it ends up with someone who is absent, nobody has it: it doesn't go back.
- A minute can have a first and no second, and isn't uncovered. It never has a second alone.
- Each gap says whether no layer applied, or everyone who could be called was absent, including any
  last resort.
- Standby is paid by the time that passes, so the night when the clocks go back pays an hour more.
- Days run from midnight to midnight for pay. A holiday on a weekend is paid as a holiday only.
- If the clocks go back across midnight after it has struck, the repeated time is paid as the new day.
- Rates have up to four decimal places. Each person's total is rounded once to two, with a half
  rounding up.
- A share of holidays is the part of the period's holiday time that a person spent on call, given
  separately for first and second. It's out of all that time, including any that was uncovered. It's
  rounded to 0.1%, so shares may not add up to 100%. A period without holidays has no shares.
- Everyone in `people` gets a statement, even if it's for nothing.
- Unknown fields, unknown names and names that show nothing are refused. So are two people whose
  names differ only in case, in the kind or number of spaces around their words, or in invisible
  characters. Names that only look alike, as with letters from different alphabets, are different.
- For that check, `i`, `ı`, `I` and `İ` are one letter, and accents on Greek letters don't count, however
  they're typed. That includes a diaeresis or a breathing, but an iota under a letter counts as an
  iota after it. Other accents tell names apart.
- In the checks for a blank name and for one that's listed twice, the blank Braille cell, U+2800,
  counts as a space.
- Outside `people`, a name has to be spelled exactly as it's listed. It's printed as it was written.
- The period has to lie within the years 0 to 9999, in the team's zone and in UTC. The last day that
  the command takes is 9999-12-30.
- Time zone rules are built into the program, so a country's change of rules needs a new build.
