import ./helpers { Setup, reply_to, unwrapped }

test "the morning names the part that's really hidden" {
  cover = each(Cover.all)
  part = each(Part.all)
  told = unwrapped(morning(Setup { cover }.game()))
  expect told.contains("neither can see the other's {part.name}") == (cover.hides == part)
}

test "the picture is blotted out whenever there's cover" {
  cover = each(Cover.all)
  expect reply_to(Setup { cover }.game(), []).contains("###") == (cover != :nothing)
}

test "the morning names her mood" {
  mood = each(Mood.all)
  expect unwrapped(morning(Setup { mood }.game())).contains("She is {mood.name},")
}

test "an ending never says that the wrong cat went first" {
  outcome = each(Outcome.all)
  told = ending(outcome, each(false, true)).lower_ascii()
  if told.contains("you go first") { expect outcome.first == :you }
  if told.contains("goes first") { expect outcome.first == :her }
  if told.starts_with("you both") { expect outcome.first is none }
}
