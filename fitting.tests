import ./ladders { Ladder }
import ./limits { are_kept }
import ./records { Record }
import ./tests/setup { adding }

fn start() -> Record { Record.of([("cash", :number(5)), ("hours", :number(2))]) }

fn limits() -> Limits {
  Map.of(start().values.keys(), field => (field, Limit { floor: 0 }))
}

// Four steps, each of which adds these amounts.
fn ladder(field: Str, cash: Int, hours: Int = 0) -> Ladder {
  List.filled_by(4, done => Edit {
    field,
    change: :add(done + 1),
    effort: done + 1,
    side_effects: [adding("cash", cash * (done + 1)), adding("hours", hours * (done + 1))],
  })
}

// Fits the top edit of each ladder.
fn fit_tops(given: [Ladder]) -> List<Edit> {
  ladders = Ladders(start(), given.flat_map(rungs => rungs))
  tops = given.map(rungs => rungs[rungs.size - 1])
  Fitter(limits(), ladders).fit(tops, ladders).map(((at, rung)) => ladders.all[at][rung])
}

fn step_counts(ladders: [Ladder]) -> List<Text> {
  fit_tops(ladders).map(each => "{each.effort} {each.field}")
}

test "fitting cuts the last edits first, but not those that cost nothing or pay in" {
  ladders = [ladder("a", -2), ladder("b", -1), ladder("c", -1), ladder("free", 0), ladder("pay", 1)]
  expect step_counts(ladders) == ["4 a", "1 b", "4 free", "4 pay"]
}

test "fitting gives what one edit leaves over to another" {
  expect step_counts([ladder("a", -2), ladder("b", -1)]) == ["2 a", "1 b"]
}

test "an edit that mends one limit and breaks another is only made as far as both allow" {
  expect step_counts([ladder("buy", -50), ladder("work", 50, hours: -1)]) == ["2 buy", "2 work"]
}

test "fitting counts what's added on top of a value that's set" {
  reset: Ladder = [Edit { field: "cash", change: :set(:number(3)), effort: 1 }]
  expect step_counts([reset, ladder("a", -1)]) == ["1 cash", "3 a"]
}

type Amount = Int where -9 <= it <= 9

test "any steps are fitted to the limits" (amounts: List<(Amount, Amount)>) {
  ladders = List.filled_by(amounts.size, i => ladder("{i}", amounts[i].0, amounts[i].1))
  expect are_kept(start(), limits(), fit_tops(ladders))
}
