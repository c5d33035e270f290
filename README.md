# smallchange
This package tells a refused applicant, or the designer of a failed part, what would have made the difference. You give it a record, the edits that are allowed, and a test that accepts or refuses a record. It tries sets of edits in order of effort, strips out the needless ones, and returns several suggestions that edit different fields. It can also try a plan that someone brings you.

Add it to a Stet program with `stet add PATH/TO/THIS/FOLDER me/smallchange`.

## Running a search
```stet
import me/smallchange { Edit, Effect, Record, Rules, steps, suggest }

// A shelf passes if it's stiff enough for its span, and light enough for its brackets.
fn passes(shelf: Record) -> Bool {
  stiffness = if shelf.word("wood") == "oak" { 12 } else { 8 }
  stiffness * shelf.number("thickness").pow(3) >= 60 * shelf.number("span")
    and shelf.number("grams") <= 4_000
}

fn main() {
  shelf = Record.of([
    ("span", :number(900)),
    ("thickness", :number(17)),
    ("wood", :word("pine")),
    ("grams", :number(3_000)),
  ])

  // One to five more millimeters, each of which takes 2 effort and adds 180 grams.
  heavier = Effect { field: "grams", change: :add(180) }
  var edits = steps("thickness", 1, count: 5, effort: 2, side_effects: [heavier])
  edits.push(Edit {
    field: "wood",
    change: :set(:word("oak")),
    effort: 7,
    side_effects: [Effect { field: "grams", change: :add(900) }],
  })

  rules = Rules {
    directions: Map.of_pairs([
      ("span", :locked),
      ("thickness", :up),
      ("wood", :free),
      ("grams", :free),
    ]),
    edits,
  }

  match suggest(shelf, rules, passes) {
    :already_accepted => Console.print("It passes as it is.")
    :impossible => Console.print("None of the allowed edits would help.")
    :cut_short([]) => Console.print("There were too many edits to try, and none so far helped.")
    :found(suggestions) | :cut_short(suggestions) => for suggestion in suggestions {
      Console.print("Change {suggestion}")
    }
  }
}
```

It prints:

    Change thickness from 17 to 19, grams from 3000 to 3360 (effort 4)
    Change wood from pine to oak, grams from 3000 to 3900 (effort 7)

### What you give it
- **The record** holds `:number`, `:word` and `:flag` values. Numbers are whole, so count cents or millimeters.
- **An edit** will `:set` its field or `:add` to it. It has an effort of 0 or more, and may have side effects on other fields and a `label` of your own. A suggestion has at most one edit for each field. `steps` makes the edits for an amount that can be added several times.
- **A direction** is needed for each field that an edit or a side effect names. It's `:locked`, `:up`, `:down` or `:free`, or `:along(["school", "bachelor", "master"])` for a word that only moves forward. For a flag, `:up` means from false to true. An edit is *open* if it changes its field, and neither it nor a side effect goes against a direction. Only open edits are used, and `rules.open_edits(record)` lists them.
- **A limit** gives a number a floor, a ceiling or both, as the next example does for savings. Your test never sees a record that breaks one. Limits bind the record that a whole set of edits makes, so one edit can pay for another. A value equal to a limit keeps it, and a field that starts outside one may stay there or improve.
- **The test** should always give the same verdict on the same record. It may use ports, and if it fails, the call stops with its failure.

`suggest` takes `Options { … }` as a fourth argument.

| Option | Default | What it means |
|-|-|-|
| `max_suggestions` | 3 | It looks for this many suggestions. |
| `variety` | `:separate` | With `:separate`, no two suggestions edit the same field. With `:overlapping`, each leaves alone at least one field of each one before it, which suits a test that always needs some field changed. Side effects may overlap in both. |
| `max_tests` | 100,000 | Your test is run at most this many times. Lower it for a slow test. |

### What you get
| Outcome | What it means |
|-|-|
| `:already_accepted` | The record passes as it is. |
| `:found(suggestions)` | You have as many as you asked for, or no other differs enough from them. Each is the cheapest that differs enough from those before it. |
| `:impossible` | Every set of open edits is refused, breaks a limit or can't be made together. |
| `:cut_short(suggestions)` | Half of `max_tests` wasn't enough to try the sets in order, or too many of them broke a limit, so the other runs went on guesses. The list may be empty. |

Suggestions come cheapest first. Each has its `edits`, their total `effort`, the `record` that was accepted, and its `differences` from yours. Without any one of its edits, the test refuses or a limit is broken, and `needed_for[i]` lists the fields that would break a limit without `edits[i]`.

A guess has been accepted like any other suggestion, but something cheaper may exist, so its `is_cheapest` is false. On a weighted sum of 100 fields, the best guess was within 2% of the cheapest, but with 1,000 fields it took three times the effort. More runs give better guesses, and so does giving a field a direction if you know which way helps.

## Trying a plan
When someone asks "What if I sell the car and repay 5,000?", give `try_plan` those edits from your rules, in any order. No other edit is tried.

```stet
import me/smallchange { Edit, Effect, Limit, Record, Rules, steps, try_plan }

fn approves(applicant: Record) -> Bool {
  applicant.number("income") - 2 * applicant.number("debt") >= 28_000
}

fn main() {
  applicant = Record.of([
    ("income", :number(38_000)),
    ("debt", :number(9_000)),
    ("savings", :number(2_500)),
    ("car", :flag(true)),
  ])

  spend = Effect { field: "savings", change: :add(-500) }
  repayments = steps("debt", -500, count: 18, effort: 1, side_effects: [spend])
  sell_car = Edit {
    field: "car",
    change: :set(:flag(false)),
    effort: 4,
    side_effects: [Effect { field: "savings", change: :add(3_000) }],
  }

  rules = Rules {
    directions: Map.of_pairs([("debt", :down), ("savings", :free), ("car", :down)]),
    edits: repayments + [sell_car],
    limits: Map.of_pairs([("savings", Limit { floor: 0 })]),
  }

  plan = [sell_car, repayments[9]]  // The tenth step repays 5,000.
  Console.print(match try_plan(applicant, rules, approves, plan) {
    :not_allowed(field) => "You can't change {field} like that."
    :breaks_limits(fields) => "That would take {fields.join(" and ")} too far."
    :already_accepted => "The loan is approved as it is."
    :refused => "That wouldn't be enough."
    :works(suggestion) => "Change {suggestion}"
  })
}
```

It prints:

    Change debt from 9000 to 4000, savings from 2500 to 500, car from yes to no (effort 14, and less may do)

The answer is the first of these that applies.

| Outcome | What it means |
|-|-|
| `:not_allowed(field)` | An edit isn't open, or edits the same field as an earlier one, or the two would set one field to different values. You get the field of the first such edit, and your test isn't run. |
| `:breaks_limits(fields)` | The plan would leave these fields outside their limits, and your test isn't run. |
| `:already_accepted` | The record passes as it is. |
| `:refused` | Your test refuses the record that the plan makes. |
| `:works(suggestion)` | Your test accepts that record. The suggestion leaves out any edit that isn't needed, so it may have fewer than the plan. Its `is_cheapest` is false. |

## Failures
A mistake in the rules, such as a misspelled field or a value of the wrong kind, fails a search or a plan with a `FieldError`, before your test is run or any answer is given. You also get one if your test misreads a field, or if edits that are tried take a number past the range of an Int. Catch it with `catch e { … }` after the call, or with `catch FieldError(e) { … }` if your test has failures of its own.

## Time
These times are for a quick test, and the default options unless they say otherwise. A search of 100 fields with 20 steps each takes under a second, or up to about 4 seconds if most sets break a limit. Time grows with the number of fields, and usually very little with the number of steps. Memory grows with the edits and with `max_tests`, to about 600 MB at ten million runs. A plan of 1,000 edits takes under half a second, and one of 5,000 takes several seconds.

These searches are known to be slower, and there may be others.

| Search | Time |
|-|-|
| Of 100 fields, 40 pay into a limited field, and most others contradict them. | 8 to 10 seconds |
| Ten fields of 10,000 steps are under a floor, and their efforts are equal. | 12 to 15 seconds, or 1 if the efforts rise |
| Two fields have 100,000 steps, and one cheap edit uses up the savings that they draw on. | 8 seconds, or 1 without that edit |
| Two fields have 20,000 steps that contradict each other. | 7 seconds, and more under a limit |
| Many steps of borrowing are each too small to pay for a step of spending. | Up to 6 seconds for 20,000 steps, and two minutes for 100,000 |
| Each of 1,000 fields has a floor and a ceiling. | 3 to 5 seconds, even with 100 runs |
| You ask for all 15,504 overlapping suggestions of 20 fields. | It takes four to six minutes, and is cut short. With `max_tests` of 200,000, it finishes in about 20 seconds. |

## What's proved
These hold whatever your test does.
- Your test was really run on each suggestion's record, and accepted it.
- That record keeps the limits. No locked field has changed, and no one-way field has moved backward, even by a side effect.
- A suggestion's edits come from your rules or your plan, with at most one for each field, and no field set to two values. Its record, `differences`, `effort` and `needed_for` are just what those edits give.
- Your test is never run on a record that breaks a limit, and a search runs it at most `max_tests` times.
- A search gives at most `max_suggestions`, and they differ as `variety` says. `:found` has at least one, and all of them are marked `is_cheapest`.
- If a search ran your test for one edit by itself and it was accepted, there's a suggestion that takes no more effort.
- A plan is `:not_allowed` or `:breaks_limits` exactly when the table says so, with the right fields named and no run of your test. Its other three answers are what your test really said.
- `open_edits` lists exactly the edits that are open.

These hold if your test's verdict depends on the record alone, and it edits nothing and uses no ports.
- With any one edit dropped, a suggestion is refused or breaks a limit. Two edits may still be needless together.
- If a suggestion is marked `is_cheapest`, no cheaper set of open edits would pass, keep the limits and differ enough from the suggestions before it.
- `:impossible` means that no set of open edits would pass and keep the limits. If `:found` has fewer than you asked for, no such set differs enough from them.
- A search is `:already_accepted` exactly when the record passes, and so is a plan that's allowed and keeps the limits. A search's suggestions come in order of effort.
- If the record is refused, one open edit would pass by itself within the limits, and `max_tests` is at least four for each open edit, you get a suggestion.

What's proved of an answer only covers calls that return one. The proofs don't say that a call ends, or that it never fails or panics. Apart from the two promises about one edit, they don't say that a search that's cut short has any advice. They assume that Stet's own library is right, and take two records to be the same if they have the same fields and values in the same order. In proved.stet, two tests stand in for yours: one looks the record up in any list, and one answers at random.

## What's only tested
- The proofs count calls of `run_test` and `passes`, in trials.stet. It's only tested that each run calls your test once and hands back its verdict, and that nothing else calls it.
- It's only tested that sound rules aren't refused, that a small search finishes, and that sets which overshoot a limit for good don't keep it from finishing.
- How good the guesses are, how they share the runs, and how long a search takes are only tested or measured.
- So are the order of sets that tie, which edits a plan drops, the failures, `steps` and the defaults.

tests/model.tests also compares drawn searches and plans with a model that tries every subset.

## Working on the package
NOTES.md has the rules that must always hold, and the finer ones that this page leaves out. Start reading at smallchange.stet, or at demo/main.stet for a caller's view. Tests are in three places:
- A .tests file beside a module tests that module, and can see inside it.
- tests/ has tests that call the package as a user would, and the set-up that all the tests share. `stet test` runs these and the ones above.
- test/ has scripts, which time large searches on the real clock and run this page's examples. They only run with `stet test --scripts`.

A change has to pass `stet prove --thorough`, and then `stet test --thorough --scripts`.
