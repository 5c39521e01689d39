import ../helpers { Setup }
import ../rival { Mood }
import ../scene { Seed }

test "after a peaceful day she may be in any mood, but cover never stays" {
  var moods = Set<Mood>()
  for seed in 0..40 {
    var game = Setup { seed: Seed(seed), cover: :coat }.game()
    _ = game.act(:yield)
    expect game.today.cover == :nothing
    moods.add(game.today.mood)
  }

  expect moods.size == Mood.all.size
}
