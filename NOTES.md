# Notes

## Rules that must always hold
1. If I make a suggestion's edits, I get a record that the test was really run on, and accepted.
2. A field that I locked never changes, even as a side effect.
3. A one-way field never moves the wrong way, even as a side effect.
4. Without any one of a suggestion's edits, my test refuses or a limit is broken. That goes for a plan's suggestion too. Two edits may still be needless together.
5. The suggestions edit different fields, and each one's effort is the total of its edits.
6. I'm only told that a suggestion is the cheapest, or that nothing would help, if that's so among the sets that keep my limits.
7. My test is never run more often than I allowed.
8. My test never sees a record that breaks a limit, and no suggestion breaks one.
9. I'm only told that a plan works if my test really accepted it, and that it's refused if my test really refused it.
10. My test is never run for a plan that isn't allowed or that breaks a limit.
11. My first suggestion never takes more effort than a lone edit that my test accepted in that search. That only counts if the test was run for that edit by itself, and not if another edit or set made the same record.
12. If one edit alone would do, and I allow four runs for each open edit, I get a suggestion.

## Other rules
These are the ones that neither SPEC.md nor README.md gives.

### Edits and limits
- Locks and directions bind each side effect by itself, even if another edit would make up for it.
- When edits change the same field, a `set` comes first, and what the others add goes on top of it.
- An edit can't name one field twice, and the efforts of all the edits have to add up to an Int. For a field that moves `:along` a list, its word in the record and each word that it could be set to have to be listed exactly once. Even edits that aren't open are checked.
- A limit has to be on a number that the record has, with its floor no higher than its ceiling. If a field starts outside a limit, its starting value takes that limit's place, and its other limit still applies.
- The fields in `needed_for` and `:breaks_limits` are in the record's order. A suggestion is printed without its `needed_for`.
- An overflow fails the whole search, so the suggestions found so far are lost. That's so even if a later edit of the set would bring the number back. A set that's passed over for a limit doesn't fail it.

### The ordered search
- Of two sets that take the same effort, the one with fewer edits is tried first.
- The ordered search's half of `max_tests` is rounded up, and the run on the unedited record counts toward it. Stripping the last set that it finds may take a few more.
- Passing over a set that breaks a limit uses no run of the test. The ordered search gives up after 50,000 of those, and each guess after 5,000, plus one for each run that it has made. So a search may be cut short with runs to spare.
- A set doesn't count toward that if no edits could bring its field back. An edit only counts as able to if it could join the set: it's open, it's of a field that the set doesn't edit, it contradicts none of the set's edits, and the earlier suggestions leave room for it. Edits that set one field to different values don't count as able to do it together.
- A set that nothing could rescue may still count, in three tangled cases. One field's rescues set more than one field that's in dispute. Or the set breaks two limits, and the edits that mend them can't be made together. Or several fields have edits that set the limited field itself, and other rescues contradict each other.

### Guesses
- The same question and the same verdicts always give the same suggestions, guesses included.
- Guesses get all the runs that the ordered search left. Those are shared evenly among the suggestions that are missing, except that the first gets at least a third of them, the second a sixth of the rest, the third a ninth, and so on.
- If `max_tests` is at least four for each open edit, and there's no suggestion yet, a run is held back for each edit that keeps the limits by itself and that the ordered search didn't reach. If guesses find nothing with the rest, those edits are tried alone, cheapest first.
- Guesses are lowered to fit the limits before they're tried, and try numbers both ways, whichever is listed first or is dearer. If there are only numbers, with no limits or side effects, they find the record with every field at its highest, or at its lowest, within four runs. A mixture of rises and falls isn't always found.
- Apart from rule 11, a guess's effort has no bound. An accepted set is dropped if the runs end while it's being stripped, which usually takes one or two for each field. So `:cut_short([])` doesn't mean that the test accepted nothing.
- A set of several edits stops being made cheaper while there are still runs to strip it: one for each edit, and up to as many again. Only if stripping takes more than that is the dearer set from before suggested.

### Plans
- A plan's edit has to equal one of the open edits in every part, including its effort, side effects and label.
- A plan's order only decides which edit is the first that isn't allowed. Its edits are made and listed cheapest first, with ties in the rules' order. Needless ones are dropped from the end of that list first, and are never swapped for smaller ones.
- A plan has no `max_tests`. The test is run on the record as it is, then on the whole plan unless that's empty, and then on parts of a plan that works. For n edits, the parts take about n runs if all are needed, and at worst about n²/2.
- A plan only overflows when its record is made, so not if the record passes as it is. If a part of a plan overflows or makes the test fail while needless edits are being dropped, the plan fails in the same way.
