# Notes

## Open questions
SPEC.md is a short brief, so these were decided without the owner.

- **Who is second on call?** The next different person in the top rotation, who is usually the one
  whose turn comes next. If that rotation has only one person, the layer below supplies the backup.
- **What does a swap exchange?** Two people trade places, both ways, for a stretch of time. So
  someone who swaps with their backup becomes the backup. Being unreachable takes an absence too.
- **Which policies skip an absent person?** Three: the next in the rotation, the layer below, or
  only the backup. The manager has to choose, since each calls in different people.
- **What is a share of holidays?** The part of the period's holiday time that a person spent on
  call, given separately for first and second.
- **Is standby paid by the clock or by the time that passes?** By the time that passes, so the night
  when the clocks go back pays an hour more.

## Rules that always hold
1. Every minute has exactly one first responder, or is reported as uncovered.
2. Nobody is their own backup.
3. Nobody is on call while absent.
4. A swap changes nothing outside its own stretch, so it never shifts the turns that come after it.
5. A minute is never left uncovered while someone whom the policy may call is there to take it.
6. Each person is paid for just the time that they were on call, to the nearest cent.
