import ./helpers { pose_of }

fn on_first_meeting(mood: Mood, errand: Errand, gestures: [Gesture]) -> Conduct {
  plan(mood, errand, Memory(), Sight(pose_of(gestures), :nothing))
}

test "her mood changes her answer" {
  expect on_first_meeting(:gracious, :patrol, [:forward]) == :yield
  expect on_first_meeting(:drowsy, :patrol, [:forward]) == :hold
  expect on_first_meeting(:prickly, :patrol, [:forward]) == :push
}

test "her errand changes her answer" {
  expect on_first_meeting(:brisk, :inspection, [:flat]) == :yield
  expect on_first_meeting(:brisk, :tuna, [:flat]) == :push
}

test "a second gesture can convince her where one doesn't" {
  expect on_first_meeting(:brisk, :frost, [:flat]) == :push
  expect on_first_meeting(:brisk, :frost, [:flat, :lashing]) == :yield
}

test "a threat stops working once it has been a bluff, but a fresh one still works" {
  var memory = Memory()
  threat = Sight(pose_of([:flat]), :nothing)
  expect plan(:brisk, :chill, memory, threat) == :yield
  memory.note_bluff(:flat, :yield)
  expect plan(:brisk, :chill, memory, threat) == :push
  expect plan(:brisk, :chill, memory, Sight(pose_of([:staring]), :nothing)) == :yield
}

test "a player who promises to yield and then pushes is soon taken for a pusher" {
  promise = each(Gesture.aside, :low, :away, :up, :blink)
  var memory = Memory()
  sight = Sight(pose_of([promise]), :nothing)
  expect plan(:brisk, :patrol, memory, sight) != :yield
  for _ in 0..5 { memory.note_bluff(promise, :push) }
  expect plan(:brisk, :patrol, memory, sight) == :yield
}

test "her tail always tells her plan" {
  conduct = each(Conduct.all)
  expect posture(conduct, each(Mood.all)).tail?.promise == :conduct(conduct)
}

test "when she expects the player to yield, only courtesy on an idle errand makes her yield too" {
  meek = [Gesture.aside, :low, :away]
  expect on_first_meeting(:gracious, :stroll, meek) == :yield
  expect on_first_meeting(:gracious, :tuna, meek) == :hold
  expect on_first_meeting(:brisk, :stroll, meek) == :hold
}

test "her ears bluff only when she's prickly, or too gracious to say what she wants" {
  mood = each(Mood.all)
  expected: List<Gesture?> = match mood {
    :drowsy | :brisk => [:aside, :forward, :flat]
    :gracious => [:aside, :aside, :forward]
    :prickly => [:flat, :flat, :flat]
  }

  expect Conduct.all.map(conduct => posture(conduct, mood).ears) == expected
}
