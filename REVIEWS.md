# Reviews

## 2027-01-07, at d8dfdc1
I called the package from built programs, and tried:
- README.md's shelf and plan examples, which print what it says.
- 30,000 drawn searches with limits, ties, repeated edits, odd field names, numbers at the ends of an Int and budgets of 1 to 120 runs. None panicked or ran over its budget. Every suggestion worked again as a reversed plan, and reversing the rules never changed the cheapest effort.
- Searches of up to 1,000 fields or 100,000 steps, changing one thing at a time, and plans of up to 1,000 edits.

I found three bugs, all in searches with limits. None gave a false suggestion, or a false `:impossible` or `is_cheapest`. In each, every field is a `:free` number that starts at 0 unless I say otherwise, and the options are the defaults.

### 1. Rescues that contradict each other keep a small search from finishing
**Input.** `savings` has a floor of 0. Thirty fields each have one edit, which adds 1 for effort 1 and takes 1 of savings. Three more fields, such as `sell`, `lease` and `pawn`, each have one edit, which adds 1 for effort 5, adds 2 to savings, and sets `car` to 1, 2 and 3 in turn. So at most one of those three can be made. The test refuses everything.

**Right answer.** `:impossible`, after 1,399 runs. Savings can never pay for more than two of the thirty, so a set with three has overshot, and nothing that could join it would bring it back. README.md says that such sets "never keep a search from finishing". That's the answer, too, if the three are written as edits of `car` itself.

**What it did.** `:cut_short([])`, after all 100,000 runs, which went on those same 1,399 records. With a test that takes a second, that's 28 hours in place of 23 minutes. Add a `cosigner` edit of effort 100, and a test that accepts just the records that have it, and the one suggestion comes as a guess ("and less may do") after 100,000 runs. With only two rescues, it's `:found` after 934.

### 2. Many steps of equal effort take minutes under a limit
**Input.** `savings` starts at 50,000, with a floor of 0. Ten fields each have 50,000 edits, where edit k adds k and takes k of savings. Every edit has effort 1, as when a transfer is the same trouble whatever its amount. The test refuses everything at once.

**Right answer.** `:cut_short([])` in a few seconds. README.md says that the time for each run grows "hardly at all with the number of steps", and this is none of its exceptions. It takes 2 seconds if edit k has effort k, and 0.7 with equal efforts and no floor.

**What it did.** That answer, in 161 seconds. Ten fields of 10,000 steps took 21 seconds (0.8 with rising efforts), and 19 if made by `steps` with an effort of 0. Two fields of 100,000 took 51 (0.7).

### 3. One cheap edit that uses up the savings makes the time grow with the steps
**Input.** `savings` starts at 100,000, with a floor of 0. Two fields have `steps(field, 1, 100_000, 1, …)`, each step taking 1 of savings. Ten more have `steps(field, 1, 5, 1)`, with no side effects. One edit, `payoff`, has effort 1 and takes all 100,000 of savings. The test refuses everything at once.

**Right answer.** `:cut_short([])` in about a second, by the same sentence of README.md. No edit pays for another or contradicts one, and it takes 0.9 seconds if `payoff` takes just 1 of savings.

**What it did.** That answer, in 17 seconds. With 20,000 for each 100,000, it took 2.4 seconds against 0.5. This is the mildest of the three.

### For the owner to decide
README.md or NOTES.md names each of these gaps. I tried them, and they could hurt a user.
- **An applicant can be told that nothing helped, though the test accepted a record.** Take 100 fields with one edit each, and a test that wants any 90 of them. With `max_tests` of 200, 300 or 370, the test accepts 11 records and the answer is `:cut_short([])`, which README.md's example prints as "none so far helped". At 390 there's a suggestion. Thirty fields, 27 wanted and 100 runs also get nothing. NOTES.md puts the danger at "about two tests for each field", but counted in `max_tests` it's nearly four.
- **A plan that works may come back as a different plan** (question 1 in NOTES.md). "Sell the car, repay 5,000 and earn 1,000 more" comes back without the earning, and its printed form doesn't say that anything was left out. The ticket reads as if the plan comes back whole.
- **A plan that works can fail on a record that nobody asked about.** If the test fails for an applicant who has sold the car and repaid nothing, then "sell the car and repay 5,000" gets that failure, though the test accepts the whole plan.
- **Two edits can be needless together.** `cash` has a floor and a ceiling of 0, and the test only looks at income. The plan to earn more, borrow 1 and spend 1 comes back whole, with the borrowing and the spending each "needed for" cash. That keeps SPEC.md's rule on single edits, but not the first words of rule 4 in NOTES.md, "I'm never told to do something needless".
- **An overflow loses the advice already found.** One edit passes for effort 1, and another, of effort 2, adds 1 to a field that's at the largest Int. The search fails with `:overflow`. That would only hurt someone who uses such a value for "no bound".
