# Notes

## Open questions about the spec
- **How different are "different fields"?** By default, no two suggestions edit the same field. That leaves just one suggestion when some field always has to change, so a caller can ask for suggestions that overlap. Side effects don't count in either case, since many edits draw on the same savings or time.
- **Does a lock or a direction bind side effects too?** Here it does. An edit is left out if any of its side effects would move a locked field, or move a one-way field backward, even if another edit would make up for that.
- **Should one set that overflows fail the whole search?** Here it does, and the suggestions found so far are lost. It could be passed over as a record that can't exist, but then a mistake in the rules would go unreported.
- **Should efforts that are never added together have to fit in an Int?** Here all the edits' efforts do, so 200,000 steps at a billion each are refused, though a suggestion could only have one of them. The check could count just each field's dearest edit.
- **How low must "low-effort" be when there are too many sets to try?** Here a guess has no bound, and is only marked as a guess. With fewer than about two tests for each field, there may be none at all, since an accepted set is dropped if the tests run out while it's being stripped.

## Rules that must always hold
1. If I make a suggestion's edits, I get a record that the test was really run on, and accepted.
2. A field that I locked never changes, even as a side effect.
3. A one-way field never moves the wrong way, even as a side effect.
4. I'm never told to do something needless: without any one of a suggestion's edits, the test refuses.
5. The suggestions edit different fields, and each one's effort is the total of its edits.
6. I'm only told that a suggestion is the cheapest, or that nothing would help, if that's so.
7. My test is never run more often than I allowed.

## Other rules
- When edits change the same field, a `set` comes first, and what the others add goes on top of it.
- Two edits that would set one field to different values are never suggested together.
- Of two sets that take the same effort, the one with fewer edits is tried first.
- The same question and the same verdicts always give the same suggestions, guesses included.
- The rules are checked before the test is first run, even those edits that a direction leaves out. An edit can't name one field twice, and the efforts of all the edits have to add up to an Int.
- For a field that moves `:along` a list, its word in the record and each word that it could be set to have to be listed exactly once.
- If a set of edits that's tried would take a number past the range of an Int, the whole search fails with `:overflow`. That's so even if a later edit of the set would bring it back, since a smaller set then overflows too.
- The ordered search gets half of `max_tests`, rounded up, and the run on the unedited record counts toward it. Stripping the last set that it finds may take a few more.
- The other tests are shared evenly among the suggestions that are missing, except that the first gets at least a third of them, the second a sixth of the rest, the third a ninth, and so on.
