# Notes

## Rules that must always hold
1. If I make a suggestion's edits, I get a record that the test was really run on, and accepted.
2. A field that I locked never changes, even as a side effect.
3. A one-way field never moves the wrong way, even as a side effect.
4. Without any one of a suggestion's edits, my test refuses or a limit is broken. That goes for a plan's suggestion too. Two edits may still be needless together.
5. The suggestions edit different fields, and each one's effort is the total of its edits.
6. I'm only told that a suggestion is the cheapest, or that nothing would help, if that's so among the sets that keep my limits.
7. My test is never run more often than I allowed.
8. My test never sees a record that breaks a limit, and no suggestion breaks one.
9. I'm only told that a plan works if my test really accepted it, and that it's refused if my test really refused it.
10. My test is never run for a plan that isn't allowed or that breaks a limit.
11. My first suggestion never takes more effort than a lone edit that my test accepted in that search. That only counts if the test was run for that edit by itself, and not if another edit or set made the same record.
12. If one edit alone would do, and I allow four runs for each open edit, I get a suggestion.

## Other rules
- By default no two suggestions edit the same field, even if that leaves just one. Side effects never count toward that.
- Locks and directions bind each side effect by itself. An edit that goes against one is left out, even if another edit would make up for it.
- Limits bind the record that a whole set makes, side effects included, so one edit may pay for another. An edit that breaks a limit by itself is still open.
- A value equal to a limit keeps it. If a field starts outside a limit, its starting value takes that limit's place, and its other limit still applies.
- A limit has to be on a number that the record has, with its floor no higher than its ceiling. It needs no direction unless an edit names the field.
- For each of its edits, a suggestion names the fields that would break a limit without that edit, in the record's order. They aren't printed.
- Passing over a set that breaks a limit uses no run of the test. A search that has passed over too many gives up, and is cut short, but sets that overshoot where no edit could bring the field back never count toward that.
- An edit only counts as able to bring a field back if it could join the set: it's open, it's of a field that the set doesn't edit, it contradicts none of the set's edits, and the earlier suggestions leave room for it. Edits that set one field to different values don't count as able to do it together.
- Guesses are fitted to the limits before they're tried. If the ordered search gives up, they get all the runs that it left, apart from any that are held back.
- Apart from rule 11, a guess's effort has no bound. If guesses get fewer than one or two runs for each field, besides those that are held back, there may be no guess at all, since an accepted set is dropped if the tests run out while it's being stripped.
- When edits change the same field, a `set` comes first, and what the others add goes on top of it.
- Two edits that would set one field to different values are never suggested together.
- Of two sets that take the same effort, the one with fewer edits is tried first.
- The same question and the same verdicts always give the same suggestions, guesses included.
- The rules are checked before the test is first run, even those edits that a direction leaves out. An edit can't name one field twice, and the efforts of all the edits have to add up to an Int, even those that could never be made together.
- For a field that moves `:along` a list, its word in the record and each word that it could be set to have to be listed exactly once.
- If a set of edits that's tried would take a number past the range of an Int, the whole search fails with `:overflow`, and the suggestions found so far are lost. That's so even if a later edit of the set would bring it back. A set that's passed over for a limit doesn't fail it.
- The ordered search gets half of `max_tests`, rounded up, and the run on the unedited record counts toward it. Stripping the last set that it finds may take a few more.
- If `max_tests` is at least four for each open edit, and there's no suggestion yet, a run is held back for each edit that keeps the limits by itself and that the ordered search didn't reach. If guesses find nothing with the rest, those edits are tried alone, cheapest first. With fewer runs, nothing is held back.
- The other tests are shared evenly among the suggestions that are missing, except that the first gets at least a third of them, the second a sixth of the rest, the third a ninth, and so on.
- A plan's answer is the first of these that applies: not allowed, breaks limits, already accepted, refused, works. Mistakes in the rules fail before any of them. No edit outside the plan is tried.
- A plan that works comes back without its needless edits. That takes more runs of the test, all on parts of the plan.
- If the record passes as it is, a plan that would overflow is already accepted, since its record is never made.
- A plan's edit has to equal one of the open edits in every part, including its effort, side effects and label. Giving one edit twice edits its field twice, so it isn't allowed.
- A plan's order only decides which edit is the first that isn't allowed. Its edits are made and listed cheapest first, with ties in the rules' order, and needless ones are dropped from the end of that list first.
- A plan has no `max_tests`. The test is run on the record as it is, then on the whole plan unless that's empty, and then on parts of a plan that works.
- If a part of a plan overflows or makes the test fail while needless edits are being dropped, the plan fails in the same way.
