import ./helpers { explains_only_what_it_said }
import ./sight { Cover }

// Her subtitle when she has this plan, and isn't blinking.
fn of_posture(plan: Conduct, mood: Mood, cover: Cover = :nothing, matter: Matter = :bowl) -> Text {
  her_subtitle(Sight(rival.posture(plan, mood), cover), matter, mood, none)
}

test "her bluff comes with a qualification, unless her tail is hidden" {
  expect of_posture(:yield, :prickly)
    == "Remove yourself, or be removed. Failing that, we shall, er, remove ourselves, as a warning."
  expect of_posture(:yield, :prickly, :basket) == "Remove yourself, or be removed."
  expect of_posture(:yield, :prickly, :coat) == "Pass, then. It will be remembered."
}

expect of_posture(:hold, :gracious)
  .ends_with("You will, of course, have to do it without our moving.")

test "her subtitle gives away the plan that her tail does" {
  mood = each(Mood.all)
  expect Set.of(Conduct.all.map(plan => of_posture(plan, mood))).size == Conduct.all.size
}

test "her subtitle only explains a word that it has said" {
  said = of_posture(each(Conduct.all), each(Mood.all), each(Cover.all), each(Matter.all))
  expect explains_only_what_it_said(said)
}

test "her offer is subtitled with the terms that a blink would sign" {
  terms = each(Terms.all)
  said =
    her_subtitle(Sight(treaty.her_offer(terms), :nothing), :bowl, each(Mood.all), :single(terms))
  expect said.contains("we shall always go first") == (terms == :she_first)
  expect said.contains("you and we shall take turns") == (terms == :turns)
  expect said.contains("you shall always go first") == (terms == :you_first)
}
