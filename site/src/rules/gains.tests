test "an endless life beats any minutes, and losing one is worse than losing any" {
  lives: List<(Int?, Int?)> = [(5, none), (5, 900), (none, none), (900, 5), (none, 900), (none, 5)]
  changes = lives.map(((before, after)) => LifeChange.between(before, after))
  expect changes == [
    :to_endless, :minutes(895), :minutes(0), :minutes(-895), :from_endless(900), :from_endless(5),
  ]
  expect changes.reversed().sorted_by(it => it.ranking()) == changes
  expect changes.filter(it => it.is_a_gain()) == changes[..2]
  expect changes.filter(it => it.is_a_loss()) == changes[3..]
}
