// Tells a refused applicant what would have got them the loan.

import smallchange { Edit, Effect, Limit, Record, Rules, steps, suggest }

// The lender's decision, which the package only ever calls.
fn approves(applicant: Record) -> Bool {
  var score = (applicant.number("income") - 2 * applicant.number("debt")) / 1_000
  if applicant.number("age") >= 30 { score += 15 }
  if applicant.word("job") == "permanent" { score += 6 }
  if applicant.flag("cosigner") { score += 12 }
  score >= 32
}

fn loan_rules() -> Rules {
  spend = Effect { field: "savings", change: :add(-500) }
  var edits = steps("debt", -500, count: 18, effort: 1, side_effects: [spend], label: "repay debt")
  edits += steps("income", 1_000, count: 15, effort: 3, label: "earn more")
  edits += steps("age", 1, count: 10, effort: 1, label: "wait")
  edits.push(Edit {
    field: "job",
    change: :set(:word("permanent")),
    effort: 12,
    side_effects: [Effect { field: "income", change: :add(2_000) }],
    label: "get a permanent contract",
  })

  edits.push(Edit {
    field: "cosigner",
    change: :set(:flag(true)),
    effort: 25,
    label: "find a cosigner",
  })

  Rules {
    directions: Map.of_pairs([
      ("age", :locked),  // Without this, the cheapest advice would be to wait six years.
      ("income", :up),
      ("debt", :down),
      ("savings", :free),
      ("job", :along(["none", "temporary", "permanent"])),
      ("cosigner", :up),
    ]),
    edits,
    // The lender doesn't look at savings, but nobody can spend more than they have.
    limits: Map.of_pairs([("savings", Limit { floor: 0 })]),
  }
}

fn main() {
  applicant = Record.of([
    ("age", :number(24)),
    ("income", :number(38_000)),
    ("debt", :number(9_000)),
    ("savings", :number(2_500)),
    ("job", :word("temporary")),
    ("cosigner", :flag(false)),
  ])

  match suggest(applicant, loan_rules(), approves) {
    :already_accepted => Console.print("The loan is approved as it is.")
    :impossible => Console.print("None of the allowed edits would help.")
    :cut_short([]) => Console.print("There were too many edits to try, and none so far helped.")
    :found(suggestions) | :cut_short(suggestions) => for suggestion in suggestions {
      Console.print("You could {suggestion.edits.map(each => each.label).join(" and ")}:")
      Console.print("  {suggestion}")
    }
  }
}
