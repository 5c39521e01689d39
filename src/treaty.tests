import ./helpers { pose_of }

fn agreed(draft: Deal?, yours: [Gesture], hers: [Gesture]) -> Deal? {
  Exchange {
    matter: :hallway,
    draft,
    yours: Sight(pose_of(yours), :nothing),
    hers: Sight(pose_of(hers), :nothing),
  }.agreement()
}

test "it takes a proposal and two blinks" {
  expect agreed(none, [:up, :blink], [:blink]) == :single(:turns)
  expect agreed(none, [:flat, :up, :blink], [:blink]) == :single(:you_first)
  expect agreed(none, [:aside, :up, :blink], [:blink]) == :single(:she_first)
  expect agreed(:single(:she_first), [:blink], [:blink]) == :single(:she_first)
  expect agreed(none, [:up], [:blink]) is none
  expect agreed(none, [:up, :blink], []) is none
  expect agreed(none, [:blink], [:blink]) is none
}

test "two blinks at different terms are no agreement" {
  expect agreed(none, [:flat, :up, :blink], [:flat, :up, :blink]) is none
  expect agreed(none, [:blink], [:flat, :up, :blink]) is none
}

test "her offer reads as the terms that she meant" {
  terms = each(Terms.all)
  expect assent(Sight(her_offer(terms), :nothing), :her, each(Matter.all), none) == :single(terms)
}

test "only a treaty of turns changes who is entitled" {
  var treaties = Terms.all.map(terms => Treaty(terms))
  expect treaties.map(treaty => treaty.entitled) == [:her, :her, :you]
  for edit treaty in treaties { treaty.pass_turn() }
  expect treaties.map(treaty => treaty.entitled) == [:her, :you, :you]
}
