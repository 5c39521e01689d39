import ./helpers { explains_only_what_it_said }
import ./sight { Cover }

test "her subtitle only explains a word that it has said" {
  mood = each(Mood.all)
  sight = Sight(rival.posture(each(Conduct.all), mood), each(Cover.all))
  expect explains_only_what_it_said(her_subtitle(sight, each(Matter.all), mood))
}
