import ../helpers { Setup, end_of_day, pose_of, reply_to }
import ../pose { Gesture }
import ../rival { Mood }

test "the tail on the screen is the one that tells her plan" {
  gesture = each(Gesture.aside, :forward, :flat)
  var game = Setup { mood: each(Mood.all) }.game()
  told = reply_to(game, [gesture])
  _ = game.show(pose_of([gesture]))
  expect told.contains("tail low") == (game.her_plan() == :yield)
  expect told.contains("tail wrapped") == (game.her_plan() == :hold)
  expect told.contains("tail lashing") == (game.her_plan() == :push)
}

test "her forecast follows the player's record" {
  var game = Game(1)
  expect reply_to(game, [:aside]).ends_with("yield 66%, hold 16%, push 16%.")
  _ = end_of_day(edit game, [:aside], :push)
  expect reply_to(game, [:aside]).ends_with("yield 50%, hold 12%, push 37%.")
}

test "she doesn't push after she has blinked, unless her draft has been dropped" {
  var game = Setup { errand: :moth, mood: :prickly }.game()
  expect game.show(pose_of([:blink])).hers.pose.tail == :up
  var dropped = copy game
  expect game.act(:hold) == :vigil
  expect dropped.show(Pose {}).hers.pose.tail == :lashing
  expect dropped.act(:hold) == :she_shoved
}
