// Tells when a set of edits has overshot a limit for good, so that no edits that could join it
// would bring the field back. The queue can then leave out every set that includes it.
//
// The most that other edits could help together is too slow to work out, so it's estimated. Every
// floor or ceiling has an estimate by field, which adds up the best help of each field. Some also
// have an estimate by value, which knows that a field can only be set to one value (rivals.stet).
// That's made if a help sets a field that's in dispute, or if one field's edits help both by adding
// and by setting, even though nothing is disputed. A set has to pass both.
//
// Say that cash is at its floor, and a set spends 3. Two ways to raise 2 each could still join it:
//
//                                                           By field   By value
//     Sell the car, or lease it. Both set the field `car`.  2 + 2      2
//     Two edits of `loan`. One sets `job`, and one `home`.  2          2 + 2
//
// Either way only one can be made, so the set is 1 short for good. But only one estimate sees it,
// and that's why both stay. The one by value files each loan under the value that it needs, if
// other edits dispute those, and so loses sight of their being edits of one field. leeway.tests has
// both rows.

import ./bounds { bounds_of }
import ./edits { Edit, are_among, are_compatible, are_consistent, is_member }
import ./estimates { BestCase, Cost, Estimate }
import ./limits { Limits, keeps_limits }
import ./records { Record }
import ./rivals { Disputes, disputes_in }
import ./wanted { is_grown_from }

pub type Leeway {
  pub readonly edits: ProofOnly<List<Edit>>,
  estimates: List<Estimate>,
  // The queue scans these, so they're in one list. Each edit's run from its start to the next
  // one's.
  costs: Costs,
  starts: List<Size>,
  amples: List<i128>,  // For each estimate, a margin that no one edit could use up.
}

// What an edit costs in each estimate that it makes a difference to, with that one's position.
type Costs = List<(Size, Cost)>

// A set's best case in each estimate, which is none where its margin is ample.
pub type Outlook = List<BestCase?>

// Leaves out the edits that overshoot for good by themselves, so that nothing looks at them again.
// This only goes by field. Guesses are drawn from what it leaves, so a closer look would change
// them.
pub fn within_reach(record: Record, limits: Limits, take edits: List<Edit>) -> List<Edit> {
  claim are_among(result, old edits)
  claim every set: List<Edit> {
    if is_sought(record, limits, old edits, set) { are_among(set, result) }
  }

  if limits.is_empty() { return edits }

  estimates = estimates_by_field(record, limits, edits)
  edits.filter(each => is_within_reach(estimates, each))
}

fn is_within_reach(estimates: [Estimate], each: Edit) -> Bool {
  claim every set: List<Edit> {
    if all_cover(estimates, set) and are_compatible(set) and set.has(each) { result }
  }

  alone = [each]
  estimates.all(estimate => {
    estimate.best_case(alone, _ => true, ample: 0) is not some(best) or best.margin >= 0
  })
}

pub fn Leeway.new(record: Record, limits: Limits, edits: [Edit]) -> Leeway {
  claim result.edits == edits
  claim every set: List<Edit> {
    if is_sought(record, limits, edits, set) { result.covers(set) }
  }

  var estimates = estimates_by_field(record, limits, edits)
  disputes = if estimates.is_empty() { Disputes() } else { disputes_in(edits) }
  estimates += estimates.filter_map(estimate => estimate.by_value(edits, disputes))
  var costs = Costs(), starts: List<Size> = [0]
  for pick, each in edits {
    invariant starts.size == pick + 1 and starts[pick] == costs.size
    invariant every done in 0..pick { starts[done] <= starts[done + 1] <= costs.size }
    invariant every set: List<Edit> {
      every done in 0..pick {
        if all_cover(estimates, set) and is_member(edits[done], set) {
          are_costs_of(estimates, edits[done], set, costs[starts[done]..starts[done + 1]])
        }
      }
    }

    costs.append(costs_of(estimates, each))
    starts.push(costs.size)
  }

  Leeway { edits: proof_only(edits), amples: amples_of(estimates, costs), estimates, costs, starts }
}

fn estimates_by_field(record: Record, limits: Limits, edits: [Edit]) -> List<Estimate> {
  claim every set: List<Edit> {
    if is_sought(record, limits, edits, set) { all_cover(result, set) }
  }

  bounds_of(record, limits).map(bound => Estimate.by_field(bound, edits))
}

fn costs_of(estimates: [Estimate], each: Edit) -> Costs {
  claim every set: List<Edit> {
    if all_cover(estimates, set) and is_member(each, set) {
      are_costs_of(estimates, each, set, result)
    }
  }

  var costs = Costs()
  if estimates.is_empty() { return costs }

  alone = [each]
  for at, estimate in estimates {
    if estimate.cost_of(alone) is some(cost) { costs.push((at, cost)) }
  }

  costs
}

fn amples_of(estimates: [Estimate], costs: Costs) -> List<i128> {
  var amples = List.filled(estimates.size, i128(0))
  for (at, cost) in costs { amples[at] = max(amples[at], estimates[at].worst_of(cost)) }

  amples
}

// Returns none if the chosen edits have overshot for good.
pub fn Leeway.after(self, chosen: [Edit], is_wanted: fn([Str]) -> Bool) -> Outlook? {
  claim every set: List<Edit> {
    if @covers(set) and is_grown_from(set, chosen, is_wanted) {
      result is some(outlook) and @affords_the_rest(outlook, chosen, set)
    }
  }

  outlook = List.filled_by(@estimates.size, at => {
    @estimates[at].best_case(chosen, is_wanted, @amples[at])
  })

  if outlook.any(each => each is some(best) and best.margin < 0) { none } else { outlook }
}

// Whether the edit at this position might join a set that has this outlook. It's a quick look, and
// `after` may still rule the two out, if each stands in the way of a different part of some help.
pub fn Leeway.affords(self, outlook: Outlook, pick: Size) -> Bool {
  claim result == @is_afforded(outlook, pick)

  for (at, cost) in @costs[@starts[pick]..@starts[pick + 1]] {
    if outlook[at] is some(best) and not best.affords(cost) { return false }
  }

  true
}

// The claims are written in terms of these definitions, which are never compiled.

// Whether the set is made of these edits, can be made, and keeps the limits.
pub spec fn is_sought(record: Record, limits: Limits, edits: [Edit], set: [Edit]) -> Bool {
  are_among(set, edits)
    and are_compatible(set)
    and are_consistent(set)
    and keeps_limits(record, limits, set)
}

// Whether the set is one that this must never rule out.
pub spec fn Leeway.covers(self, set: [Edit]) -> Bool {
  opaque
  are_compatible(set) and all_cover(@estimates, set) and every pick, each in @edits {
    @costs_at(pick) is some(costs)
      and if set.has(each) { are_costs_of(@estimates, each, set, costs) }
  }
}

spec fn Leeway.costs_at(self, pick: Int) -> [(Size, Cost)]? {
  (from, to) = (try @starts.get(pick), try @starts.get(pick + 1))
  if from <= to <= @costs.size { @costs[from..to] } else { none }
}

spec fn all_cover(estimates: [Estimate], set: [Edit]) -> Bool {
  every estimate in estimates { estimate.covers(set) }
}

spec fn are_costs_of(
  estimates: [Estimate],
  each: Edit,
  set: [Edit],
  costs: [(Size, Cost)],
) -> Bool {
  every pair in costs {
    estimates.get(pair.0) is some(estimate) and pair.1.is_of(estimate, each, set)
  }
}

pub spec fn Leeway.affords_the_rest(self, outlook: Outlook, chosen: [Edit], set: [Edit]) -> Bool {
  every pick, each in @edits {
    if set.has(each) and not chosen.has(each) { @is_afforded(outlook, pick) }
  }
}

pub spec fn Leeway.is_afforded(self, outlook: Outlook, pick: Int) -> Bool {
  opaque
  @costs_at(pick) is some(costs) and every pair in costs {
    if outlook.get(pair.0) is some(some(best)) { best.margin_after(pair.1) >= 0 }
  }
}
