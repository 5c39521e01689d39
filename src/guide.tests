import ./helpers { unwrapped }

expect help().all(line => line.size <= 80)
expect Gesture.all.all(gesture => help().any(line => line.contains(gesture.name)))

test "the help and the ledger say what each gesture really promises" {
  gesture = each(Gesture.all)
  promise = meaning(gesture.promise)
  expect promise
    == if gesture.promise is :conduct(conduct) { "I'll {conduct.name}" } else { "I won't push" }
  column = help()[1].find_bytes(promise) else panic("every promise has a column")
  expect help()[2..5].any(
    row => row.size > column
      and row[column..].trim_prefix("{gesture.part.name} ").starts_with(gesture.name)
  )
}

test "the help gives each rule that a player couldn't guess" {
  rule = each(
    // Acting.
    Text("keeping a treaty on her turn wins 1 respect, if that's below 4."),
    "what she will do if you act next, and binds her no longer than that.",

    // Bargains.
    "point your paw at another matter than today's.",
    "Your word has to be above two thirds.",
    "She ranks the hallway 0, the radiator 1 and the bowl 2.",
    "While a bargain is on the table, a blink in a pose that proposes a single treaty assents to "
      + "nothing.",
    "sign anything new on either of its matters, all of it ends.",

    // The amnesty.
    "An AMNESTY comes with the signing that brings peace",
    "each gesture that has bluffed her, unless she trusts it more than a new",
  )
  expect unwrapped(help()).contains(rule)
}
