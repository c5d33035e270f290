// A refused loan, which the tests of limits and of plans share. The applicant can repay debt out of
// savings, earn more or sell the car.

import smallchange { Edit, Limit, Record, Rules, steps }
import ./setup { adding }

pub fn applicant(income: Int = 38_000, savings: Int = 2_500) -> Record {
  Record.of([
    ("income", :number(income)),
    ("debt", :number(9_000)),
    ("savings", :number(savings)),
    ("car", :flag(true)),
  ])
}

pub fn approves(record: Record) -> Bool {
  record.number("income") - 2 * record.number("debt") >= 28_000
}

pub fn loan_rules() -> Rules {
  Rules {
    directions: Map.of_pairs([
      ("income", :up),
      ("debt", :down),
      ("savings", :free),
      ("car", :down),
    ]),
    edits: steps("debt", -500, count: 18, effort: 1, side_effects: [adding("savings", -500)])
      + steps("income", 1_000, count: 15, effort: 3)
      + [sell_car()],
    limits: Map.of_pairs([("savings", Limit { floor: 0 })]),
  }
}

pub fn sell_car() -> Edit {
  Edit {
    field: "car",
    change: :set(:flag(false)),
    effort: 4,
    side_effects: [adding("savings", 3_000)],
  }
}
