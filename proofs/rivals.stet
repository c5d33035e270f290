// Lemmas for the claims in rivals.stet.

part of rivals

proof fn stake_is_shared(
  stakes: [Stake],
  choices: [Choice],
  one_of: [Source],
  set: [Edit],
  each: Edit,
  amount: Int,
) {
  require one_of.size == choices.size, every at, choice in choices { one_of[at] == :one_of(choice) }
  require is_member(each, set), is_staked(stakes, each, amount)
  require every choice in choices { choice.is_sound() }
  require every stake in stakes {
    any choice in choices { is_listed(stake, choice) }
  }

  claim amount <= shares_of(one_of, set, each)

  prove every source in one_of { share_in(source.helpers_for(set), each) >= 0 }

  if stakes.first_where(stake => {
    stake.help.by == each and stake.help.amount == amount and stake.need.is_made_by(each)
  }) is some(stake) and choices.find_where(choice => is_listed(stake, choice)) is some(at) {
    prove set_by(stake.need.field, effects_of([each])) == stake.need.value
    value_stands(stake.need.field, [each], set)
    help_is_shared(choices[at].helpers_for(set), each, amount)
    one_share_is_less(one_of, at, set, each)
  }
}
