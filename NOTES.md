# Notes

## Open questions about the spec
- **How different are "different fields"?** By default, no two suggestions edit the same field. That leaves just one suggestion when some field always has to change, so a caller can ask for suggestions that overlap. Side effects don't count in either case, since many edits draw on the same savings or time.
- **Does a lock or a direction bind side effects too?** Here it does. An edit is left out if any of its side effects would move a locked field, or move a one-way field backward, even if another edit would make up for that.

## Rules that must always hold
1. If I make a suggestion's edits, I get a record that the test was really run on, and accepted.
2. A field that I locked never changes, even as a side effect.
3. A one-way field never moves the wrong way, even as a side effect.
4. I'm never told to do something needless: without any one of a suggestion's edits, the test refuses.
5. The suggestions edit different fields, and each one's effort is the total of its edits.
6. I'm only told that a suggestion is the cheapest, or that nothing would help, if that's so.
7. My test is never run more often than I allowed.
