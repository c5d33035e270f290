# Reviews

## 2027-01-07, at d8dfdc1
I called the package from built programs, and tried:
- README.md's shelf and plan examples, which print what it says.
- 30,000 drawn searches with limits, ties, repeated edits, odd field names, numbers at the ends of an Int and budgets of 1 to 120 runs. None panicked or ran over its budget. Every suggestion worked again as a reversed plan, and reversing the rules never changed the cheapest effort.
- Searches of up to 1,000 fields or 100,000 steps, changing one thing at a time, and plans of up to 1,000 edits.

I found three bugs, all in searches with limits. None gave a false suggestion, or a false `:impossible` or `is_cheapest`. In each, every field is a `:free` number that starts at 0 unless I say otherwise, and the options are the defaults.

### 1. Rescues that contradict each other keep a small search from finishing
**Input.** `savings` has a floor of 0. Thirty fields each have one edit, which adds 1 for effort 1 and takes 1 of savings. Three more fields, such as `sell`, `lease` and `pawn`, each have one edit, which adds 1 for effort 5, adds 2 to savings, and sets `car` to 1, 2 and 3 in turn. So at most one of those three can be made. The test refuses everything.

**Right answer.** `:impossible`, after 1,399 runs. Savings can never pay for more than two of the thirty, so a set with three has overshot, and nothing that could join it would bring it back. README.md says that such sets "never keep a search from finishing". That's the answer, too, if the three are written as edits of `car` itself.

**What it did.** `:cut_short([])`, after all 100,000 runs, which went on those same 1,399 records. With a test that takes a second, that's 28 hours in place of 23 minutes. Add a `cosigner` edit of effort 100, and a test that accepts just the records that have it, and the one suggestion comes as a guess ("and less may do") after 100,000 runs. With only two rescues, it's `:found` after 934.

### 2. Many steps of equal effort take minutes under a limit
**Input.** `savings` starts at 50,000, with a floor of 0. Ten fields each have 50,000 edits, where edit k adds k and takes k of savings. Every edit has effort 1, as when a transfer is the same trouble whatever its amount. The test refuses everything at once.

**Right answer.** `:cut_short([])` in a few seconds. README.md says that the time for each run grows "hardly at all with the number of steps", and this is none of its exceptions. It takes 2 seconds if edit k has effort k, and 0.7 with equal efforts and no floor.

**What it did.** That answer, in 161 seconds. Ten fields of 10,000 steps took 21 seconds (0.8 with rising efforts), and 19 if made by `steps` with an effort of 0. Two fields of 100,000 took 51 (0.7).

### 3. One cheap edit that uses up the savings makes the time grow with the steps
**Input.** `savings` starts at 100,000, with a floor of 0. Two fields have `steps(field, 1, 100_000, 1, …)`, each step taking 1 of savings. Ten more have `steps(field, 1, 5, 1)`, with no side effects. One edit, `payoff`, has effort 1 and takes all 100,000 of savings. The test refuses everything at once.

**Right answer.** `:cut_short([])` in about a second, by the same sentence of README.md. No edit pays for another or contradicts one, and it takes 0.9 seconds if `payoff` takes just 1 of savings.

**What it did.** That answer, in 17 seconds. With 20,000 for each 100,000, it took 2.4 seconds against 0.5. This is the mildest of the three.

### For the owner to decide
README.md or NOTES.md names each of these gaps. I tried them, and they could hurt a user.
- **An applicant can be told that nothing helped, though the test accepted a record.** Take 100 fields with one edit each, and a test that wants any 90 of them. With `max_tests` of 200, 300 or 370, the test accepts 11 records and the answer is `:cut_short([])`, which README.md's example prints as "none so far helped". At 390 there's a suggestion. Thirty fields, 27 wanted and 100 runs also get nothing. NOTES.md puts the danger at "about two tests for each field", but counted in `max_tests` it's nearly four.
- **A plan that works may come back as a different plan** (question 1 in NOTES.md). "Sell the car, repay 5,000 and earn 1,000 more" comes back without the earning, and its printed form doesn't say that anything was left out. The ticket reads as if the plan comes back whole.
- **A plan that works can fail on a record that nobody asked about.** If the test fails for an applicant who has sold the car and repaid nothing, then "sell the car and repay 5,000" gets that failure, though the test accepts the whole plan.
- **Two edits can be needless together.** `cash` has a floor and a ceiling of 0, and the test only looks at income. The plan to earn more, borrow 1 and spend 1 comes back whole, with the borrowing and the spending each "needed for" cash. That keeps SPEC.md's rule on single edits, but not the first words of rule 4 in NOTES.md, "I'm never told to do something needless".
- **An overflow loses the advice already found.** One edit passes for effort 1, and another, of effort 2, adds 1 to a field that's at the largest Int. The search fails with `:overflow`. That would only hurt someone who uses such a value for "no bound".

## 2027-01-07, second review, at 2888502
The review above looked mostly at limits and plans, so I looked at guesses, `:overlapping` and the size of the rules. I added the package to another project with `stet add`, and tried:
- 20,000 drawn records of numbers, odd words and flags, with every direction and many ties. With both varieties and the largest options, the first suggestion always cost what the cheapest plan that works did, or else neither had one. A test that answers at random never caused a panic or a run over budget.
- A test that uses a port, fails or starts a search of its own, an empty record, no edits, a plan of 1,000 edits among 100,000, and ten million runs (448 MB). All were as README.md says.
- Large searches built from a known answer, changing only the order of the edits, the limits or one option.

I found four bugs. None gave a false suggestion, or a false `:impossible` or `is_cheapest`, and I didn't retry the three above. Every field is a `:free` number that starts at 0 unless I say otherwise, and the options are the defaults.

### 1. If fields may move both ways, the order of the edits decides whether there's any advice
**Input.** Ten fields each have `steps(field, 1, 20, 1) + steps(field, -1, 20, 1)`, as for a part that may be thicker or thinner. The test accepts when the ten add up to at least 150.

**Right answer.** A suggestion of effort 150, or near it. With the two `steps` the other way round, the edits are the same, and it finds 150 with as few as 100 runs. Nothing tells a caller that one way has to be listed last. README.md promises no advice, but says that on a weighted sum of 100 fields the best guess was within 2% of the optimum.

**What it did.** `:cut_short([])` after 100,000 runs, and after a million. The weighted sum of 100 fields in test/large.stet behaves alike, given both ways: effort 566 in one order, and nothing in the other. Where there is advice, it can be much dearer. One such field of 1,000 steps, with 300 wanted and 100 runs, gave 304 in one order and 497 in the other.

### 2. It suggests a dear edit, though the test has accepted a far cheaper one
**Input.** One field has `steps(field, 1, 1_000, 1)`. The test accepts 20 or more, and `max_tests` is 20.

**Right answer.** Add 20, for effort 20. The test was run on 1,000, 999, 500, 250, 125, 63, 32, 24 and 20, and accepted them all. NOTES.md says that a guess's effort has no bound, and that a set is dropped if the runs end while it's being stripped. But a lone edit needs no stripping, so no more runs were needed to give this answer.

**What it did.** Add 1,000, for effort 1,000. Ten such fields, with a total of 100 wanted and 40 runs, also got 1,000, after the test had accepted one edit of 100. So did thirty fields, with 200 wanted and 80 runs. It takes a small `max_tests`, which is what README.md advises for a slow test.

### 3. A hundred fields take well over a minute, if most of them rule out the edit that pays
**Input.** `savings` has a floor of 0, and `job` is the word "temporary". Fifteen fields each have one edit, which adds 1 for effort 1 and takes 1 of savings. Another 85 each have 20 edits, where edit k adds k for effort 100 + k and sets `job` to "freelance". One edit sets the flag `loan` for effort 500, adds 1,000 to savings and sets `job` to "permanent". The test refuses everything at once.

**Right answer.** `:cut_short([])` in a few seconds. The ticket on limits asks that of 100 fields of 20 steps, and README.md says "up to about 4 seconds, or 7". Its exception for contradictions is about tens of thousands of steps, and here there are 1,716 edits in all. It takes 4 seconds if the 85 set `job` to "permanent" too, and under 2 with no floor.

**What it did.** That answer, in 87 seconds. With three spending fields of 20 steps and 97 of the others, it took 19.

### 4. Asking for every overlapping suggestion takes five minutes, unless more runs are allowed
**Input.** Twenty fields each have one edit, which adds 1 for effort 1. The test accepts any five. `variety` is `:overlapping`, and `max_suggestions` is 1,000,000, to list them all.

**Right answer.** An answer in seconds. With `max_tests` of 200,000, it finds all 15,504 in 18 seconds, and uses only 99,220 runs. README.md warns that many overlapping suggestions are slow, but only of 7 seconds.

**What it did.** `:cut_short` with 7,901 suggestions, in 316 seconds. The first 50,000 runs took 4 of those. This is the mildest of the four, since few callers want so many.

### For the owner to decide
- **One edit would do, and it's never tried.** Take 100 fields of `steps(field, 1, 20, 1)`, and a design with one measure out of tolerance: the test wants that field from 9 to 11, and every other at most 1. There are only 2,000 single edits, but 100,000 runs gave `:cut_short([])` for 16 of the 20 fields that I tried as the faulty one. README.md allows that, but a failed design is one of SPEC.md's two uses.
- **There can be no advice, though `max_tests` would cover every set.** One field has 60 steps, the test accepts only 55, and `max_tests` is 100. That gives `:cut_short([])` after 100 runs, where 56 would have found the cheapest. It follows from keeping half of the runs for guesses.
- **A range on every field is slow, however few runs are allowed.** Give each of 1,000 fields 20 steps, a floor of 0 and a ceiling of 20, which no set can break. With `max_tests` of 100, the search takes 8 seconds, against 0.03 with no limits. With 2,000 fields it takes 35. README.md only gives times with limits for 100 fields.
