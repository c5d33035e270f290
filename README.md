# smallchange
Finds low-effort edits to a record that would turn a refusal into an acceptance, so that you can tell an applicant or a designer what would have made the difference. You give it a record, the edits that are allowed, and your test, which it treats as a black box. It tries sets of edits in order of effort, strips out the needless ones, and returns several suggestions that edit different fields. It can also [try a plan](#trying-a-plan) that someone brings you.

Add it to a Stet program with `stet add PATH/TO/THIS/FOLDER me/smallchange`, and then:

```stet
import me/smallchange { Edit, Effect, Record, Rules, steps, suggest }

// A shelf passes if it's stiff enough for its span, and light enough for its brackets.
fn passes(shelf: Record) -> Bool {
  stiffness = if shelf.word("wood") == "oak" { 12 } else { 8 }
  stiffness * shelf.number("thickness").pow(3) >= 60 * shelf.number("span")
    and shelf.number("grams") <= 4_000
}

fn main() {
  shelf = Record.of([
    ("span", :number(900)),
    ("thickness", :number(17)),
    ("wood", :word("pine")),
    ("grams", :number(3_000)),
  ])

  // One to five more millimeters, each of which takes 2 effort and adds 180 grams.
  heavier = Effect { field: "grams", change: :add(180) }
  var edits = steps("thickness", 1, count: 5, effort: 2, side_effects: [heavier])
  edits.push(Edit {
    field: "wood",
    change: :set(:word("oak")),
    effort: 7,
    side_effects: [Effect { field: "grams", change: :add(900) }],
  })

  rules = Rules {
    directions: Map.of_pairs([
      ("span", :locked),
      ("thickness", :up),
      ("wood", :free),
      ("grams", :free),
    ]),
    edits,
  }

  match suggest(shelf, rules, passes) {
    :already_accepted => Console.print("It passes as it is.")
    :impossible => Console.print("None of the allowed edits would help.")
    :cut_short([]) => Console.print("There were too many edits to try, and none so far helped.")
    :found(suggestions) | :cut_short(suggestions) => for suggestion in suggestions {
      Console.print("Change {suggestion}")
    }
  }
}
```

It prints:

    Change thickness from 17 to 19, grams from 3000 to 3360 (effort 4)
    Change wood from pine to oak, grams from 3000 to 3900 (effort 7)

demo/main.stet does the same for a refused loan, with a floor on savings.

## What you give it
- **A record** of `:number`, `:word` and `:flag` values. Numbers are whole, so count cents or millimeters. Your test reads them with `number(field)`, `word(field)` and `flag(field)`.
- **Edits.** Each one will `:set` its field or `:add` to it, and has an effort of 0 or more, any side effects on other fields, and a `label` of your own if you like. A suggestion has at most one edit for each field. `steps` makes the edits for an amount that can be added several times.
- **A direction** for each field that an edit or a side effect names: `:locked`, `:up`, `:down`, `:free`, or for words that only move forward, `:along(["school", "bachelor", "master"])`. For a flag, `:up` means from false to true. An edit is left out if it or a side effect would go against a direction, or if its field already has that value. `rules.open_edits(record)` lists those that remain.
- **Limits,** if some records can't exist, such as one with negative savings. See below.
- **A test,** which should always give the same verdict on the same record. It may use ports, and if it fails, `suggest` stops with its failure.

A misspelled field or a value of the wrong kind fails with a `FieldError`, whether it's in your rules or your test reads it. So does the whole search, if a set of edits that's tried takes a number past the range of an Int. Catch it as in `suggest(shelf, rules, passes) catch e { … }`, or by `catch FieldError(e)` if your test has failures of its own.

`suggest` takes `Options { … }` as a fourth argument:

| Option | Default | What it means |
|-|-|-|
| `max_suggestions` | 3 | How many suggestions to look for. |
| `variety` | `:separate` | With `:separate`, no two suggestions edit the same field. With `:overlapping`, each leaves alone at least one field of each one before it, which suits a test that always needs some field changed. Side effects may overlap in both. |
| `max_tests` | 100,000 | How many times your test may be run. Lower it for a slow test. |

## Limits
Any number can have a floor, a ceiling or both. Import `Limit`, and give them in the rules:

```stet
rules = Rules {
  directions,
  edits,
  limits: Map.of_pairs([
    ("savings", Limit { floor: 0 }),
    ("hours", Limit { floor: 10, ceiling: 48 }),
  ]),
}
```

- Your test is never run on a record that breaks a limit, and passing over one uses none of `max_tests`. A value equal to a limit keeps it.
- Limits bind the record that a whole set of edits makes, side effects included, so selling a car can pay for a repayment that savings alone can't. `open_edits` still lists an edit that breaks a limit by itself.
- If a field starts outside a limit, its starting value takes that limit's place: it may stay or improve, but never end further out. Its other limit still applies.
- A limit on a field that the record lacks fails with `:missing`, one on a word or a flag with `:wrong_kind`, and a floor above its ceiling with `:floor_above_ceiling`, all before your test is run. A field that no edit names needs no direction.

Sets that overshoot, where no edit that could join them would bring the field back, never keep a search from finishing. Nor do those that could only be brought back by edits that set one field to different values, such as selling the car and also leasing it. Other sets that break a limit have to be passed over one by one. The ordered search gives up after 50,000 of those, and each guess after 5,000, plus one for each run of your test that it has made. The outcome is then `:cut_short`, perhaps with runs to spare.

Sets that nothing could rescue still have to be passed over, and can cut a search short, if it takes a more tangled contradiction to see that:
- One field's rescues set more than one field that's in dispute, as when selling contradicts leasing over the car, and borrowing over the bank. Each edit is only held to one of its values.
- The set breaks two limits, and the edit that mends one can't be made with the edit that mends the other.
- Several fields have edits that `:set` the limited field itself, as well as there being rescues that contradict each other.

Guesses are lowered to fit the limits before they're tried. On ten fields that all draw on tight savings, with 100 runs and a test that wants 85% of the best score that's affordable, 198 of 200 applicants got a suggestion. At 95%, 156 did. A balance that has to come out exactly makes guesses hard to improve, and one was five times the optimum.

## What you get
| Outcome | What it means |
|-|-|
| `:already_accepted` | The record passes as it is. |
| `:found(suggestions)` | As many as you asked for, or else until no other differs enough from them. The first is the cheapest that keeps the limits, and each later one is the cheapest that differs enough from those before it. |
| `:impossible` | Every allowed set of edits was refused, or breaks a limit. |
| `:cut_short(suggestions)` | Half of `max_tests` wasn't enough to try the sets in order, or too many of them broke a limit, so the rest went on guesses. The list may be empty. A guess is accepted and has no needless edit, but something cheaper may exist. |

Suggestions come cheapest first. Each has its `edits`, their total `effort`, the `record` that was accepted, its `differences` from yours with side effects included, and `is_cheapest`, which is false for a guess. Without any one of its edits, the test refuses or a limit is broken. `needed_for[i]` lists the fields that would break a limit without `edits[i]`, in the record's order, so that you can explain why the car must go.

### What guesses find
- **Numbers are tried both ways,** whichever is listed first or is dearer. If there are only numbers, with no limits or side effects, you get a suggestion if your test accepts every field at its highest, or at its lowest. That takes runs enough to strip the set: guesses get half of `max_tests`, and need up to four runs to find it and usually one or two for each field, besides any that are held back (see below). Mixtures of rises and falls are tried too, but aren't always found. Runs are shared between the two ways, so if you know which way helps, say so in the field's direction.
- **If one edit alone would do, you get a suggestion,** so long as `max_tests` is at least four times the number of open edits. It needn't be that edit, or the cheapest. Up to one run for each open edit is held back until there's a suggestion, and if guesses find nothing without those, each edit is tried by itself.
- **Savings are kept when the runs end.** The first suggestion never takes more effort than a lone edit that your test accepted. A set of several edits stops being made cheaper while there are still runs to show that each is needed: one for each edit, and up to as many again in case one has become needless. Only if stripping takes more than that do you get the dearer set from before.

### Time and memory
With a quick test and the default options, a search of 100 fields with 20 steps each takes under a second and 10 MB. On a weighted sum of that size, the best guess was within 2% of the optimum, but with 1,000 fields it was three times the optimum. One suggestion and a million tests brought that within 1%, in half a minute. With limits that most sets break, the 100 fields take up to about 4 seconds, even if most edits contradict the one that pays. They take about 7 if every edit draws on ten limited fields, and up to 10 if 40 fields pay and most others contradict them all.

The time for each run of the test grows with the number of fields, and hardly at all with the number of steps. It does grow with the steps whose side effects contradict another edit's: two fields of 20,000 such steps took 7 seconds. So did finding 700 suggestions that overlap. It also grows with the steps that are too small to pay for another edit: 20,000 steps of borrowing for as many of spending took up to 6 seconds, and 100,000 up to two minutes. Memory grows with `max_tests`, to about 600 MB at ten million.

## Trying a plan
When someone asks "What if I sell the car and repay 5,000?", import `try_plan`. Give it the record, the rules, your test and a plan, which is a list of the rules' edits in any order. No other edit is tried.

```stet
plan = rules.edits.filter(each => {
  each.field == "car" or each.field == "debt" and each.change == :add(-5_000)
})

Console.print(match try_plan(applicant, rules, approves, plan) {
  :not_allowed(field) => "You can't change {field} like that."
  :breaks_limits(fields) => "That would take {fields.join(" and ")} too far."
  :already_accepted => "The loan is approved as it is."
  :refused => "That wouldn't be enough."
  :works(suggestion) => "Change {suggestion}"
})
```

For the applicant in tests/plans.tests, it prints:

    Change debt from 9000 to 4000, savings from 2500 to 500, car from yes to no (effort 14, and less may do)

The answer is a `PlanOutcome`, the first of these that applies:

| Outcome | What it means |
|-|-|
| `:not_allowed(field)` | An edit isn't one of `rules.open_edits(record)`, down to its effort, side effects and label. Or it edits the same field as an earlier one of the plan, or the two would set one field to different values. You get the field that the first such edit edits. Your test isn't run. |
| `:breaks_limits(fields)` | The whole plan would leave these fields outside their limits. They're in the record's order. Your test isn't run. |
| `:already_accepted` | The record passes as it is. |
| `:refused` | Your test refuses the record that the plan makes. An empty plan leaves the record as it is. |
| `:works(suggestion)` | Your test accepts that record. The suggestion is like one from a search, with its edits cheapest first, but `is_cheapest` is false. |

**A suggestion never has a needless edit, even if the plan did.** If that applicant also offers to earn 1,000 more, the plan works, and they get the same suggestion as above. Edits are dropped dearest first, and never swapped for smaller ones. If `suggestion.edits.size < plan.size`, you can tell them that part of their plan is enough.

Mistakes in the rules fail as they do in a search, before any of these answers. A plan that keeps the limits but overflows fails with `:overflow` when its record is made, which is after your test has refused the record as it is. If your test fails, you get its failure. While needless edits are being dropped, a part of the plan can fail in those two ways too.

There's no `max_tests`. Your test is run at most twice, unless the plan works. Then n edits take about n more runs if all are needed, and at worst about n²/2. With a quick test, a plan of 100 edits takes 3 ms, one of 1,000 under half a second, and one of 5,000 about 12 seconds.

## What's proved
An *allowed set* is any of the edits in `open_edits`, in any order, that don't clash and that together keep the limits. `open_edits` is proved to list exactly the edits that change their field and keep to the directions.

Of a search, guesses included, whatever your test does:
- Your test is run at most `max_tests` times, even in a search that fails.
- It's never run on a record that breaks a limit.
- There are at most `max_suggestions`, and each differs from those before it, as `variety` says. `:found` has at least one, and all of them are marked `is_cheapest`.
- If your test was run for a lone edit and accepted it, there's a suggestion that takes no more effort, unless the search fails.

Of a plan, whatever your test does:
- Your test is never run for a plan that isn't allowed or that breaks a limit, nor on any record that breaks one.
- Unless the call fails, the answer is `:not_allowed` or `:breaks_limits` exactly when the table of a plan's outcomes says so, and names the right fields.
- `:works` and `:refused` are what your test really said of the record that the whole plan makes. `:already_accepted` means that it accepted the record as it is.
- The suggestion has only edits of the plan, though perhaps not all of them, and isn't marked `is_cheapest`.

Of every suggestion, from a search or a plan, whatever your test does:
- Your test was really run on its record, and accepted it.
- Its record keeps the limits. No locked field has changed, and no one-way field has moved backward, even by a side effect.
- Its edits come from your rules, with at most one for each field, and no field set to two values.
- Its record is the one that those edits make, its `differences` are just the fields that changed, and its effort is the edits' total.
- Its `needed_for` has just the fields that would break a limit without each edit, in the record's order.

The rest is only proved for a test whose verdict depends on the record alone, and which edits nothing and uses no ports:
- The answer is `:already_accepted` exactly when the test accepts the record as it is. For a plan, `:not_allowed` and `:breaks_limits` come first.
- With any one edit dropped, a suggestion is refused or breaks a limit. A guess or a plan may still have two edits that could be dropped together.
- If a suggestion is marked `is_cheapest`, the test accepts no cheaper allowed set that differs enough from the suggestions before it. That holds in a search that's cut short too.
- `:impossible` means that the test accepts no allowed set. If `:found` has fewer than you asked for, it accepts none that differs enough from them.
- A search's suggestions come in order of effort. So the first is never dearer than a lone edit that was accepted.
- If the record is refused, one open edit alone keeps the limits and passes, and `max_tests` is at least four for each open edit, there's a suggestion, unless the search fails.

### Where the proofs stop
- They don't say that you get any advice, unless one edit alone would do. A search or a plan that always failed would keep every rule above. And `:cut_short([])` doesn't mean that your test accepted nothing, since there may have been no runs left to strip a set of several edits.
- A lone edit only counts as accepted if the test was run for it, and not if another edit or set happened to make the same record. That rule is about calls of `passes`, in trials.stet, which is the only caller of `run_test`.
- They don't say that a call ends, how long it takes, or that it never panics. Indexes and sums that aren't proved safe are checked at run time.
- The rules on when your test is run, and what it really said, are about calls of `run_test`, in trials.stet. That it calls your test just once and hands back the verdict, and that nothing else calls your test, is only tested.
- Stet proves a function only for the closures that it's given. So proved.stet gives `suggest` and `try_plan` two tests that stand in for yours: one looks the record up in a list, which may be any list, and one answers at random.
- The proofs take two records to be the same if they have the same fields and values in the same order, and they assume that Stet's own library is right.

### What's only tested
tests/model.tests compares searches with a model that tries every subset, on drawn records of numbers, words and flags with every kind of direction, and with and without limits. It checks the rules above for a test that keeps a list of its runs, and also that:
- a small search with enough tests finishes, and sound rules aren't refused
- the test is only run on records that an allowed set makes, and was really run on each suggestion with an edit dropped, unless that breaks a limit.

It compares drawn plans with the model too. That checks that a plan with no needless edit comes back whole, that only parts of the plan are tried, how often the test is run, and that the order of an allowed plan doesn't change its answer. tests/plans.tests covers which edits are dropped, the order of the rest, and when a plan fails.

Example tests cover `steps`, the defaults, how the tests are split between the ordered search and guesses, that guesses are found, may overlap and are repeatable, and the failures and how to catch them. The order of sets that tie is tested on drawn edits, a word listed twice on drawn directions, and the best guess's share of the tests on drawn searches. tests/limits.tests covers mistakes in limits, that passing over a set uses no run, that sets which overshoot don't keep a search from finishing, that a search gives up, and that guesses make use of the limits. leeway.tests checks, on drawn rules, that rescues which contradict each other aren't counted together, and that no edit is queued if it shuts out the help that a set needs. tests/advice.tests checks, on examples and on drawn searches, that guesses go both ways, find the highest and the lowest record, and keep the saving of a set of several edits when the runs end. test/large.stet measures guesses against the true optimum, test/growth.stet times large searches against small ones, and test/tight.stet times those where most sets break a limit, or contradict the edit that pays.
