import ./helpers { pose_of }

fn Memory.expectations(self, gestures: [Gesture]) -> List<i128> {
  Conduct.all.map(conduct => @expectation(Sight(pose_of(gestures), :nothing), conduct))
}

expect Memory().expectations([]) == [1, 1, 1]
expect Memory().expectations([:flat]) == [1, 1, 4]
expect Memory().expectations([:flat, :lashing]) == [1, 1, 16]
expect Memory().expectations([:flat, :low]) == [4, 1, 4]
expect Memory().expectations([:blink]) == [4, 4, 1]

test "a bluff costs trust, and a kept promise earns some back" {
  var memory = Memory()
  expect memory.trust(:flat).percent() == 66
  memory.note_bluff(:flat, :yield)
  expect memory.trust(:flat).percent() == 50
  memory.note_kept(:flat)
  expect memory.trust(:flat).percent() == 55
  expect memory.trust(:lashing).percent() == 66
}

test "a threat that's always followed by yielding comes to predict yielding" {
  var memory = Memory()
  for _ in 0..3 { memory.note_bluff(:flat, :yield) }
  expect memory.expectations([:flat]) == [7, 1, 4]
}

test "trust has no floor" {
  var memory = Memory()
  for _ in 0..2000 {
    earlier = memory.trust(:aside)
    memory.note_bluff(:aside, :push)
    expect memory.trust(:aside).is_below(earlier)
  }
}

test "her trust in a gesture is just how much she expects what it promises" (
  conducts: List<Conduct>,
) {
  var memory = Memory()
  for conduct in conducts {
    memory.judge(Set.of([Gesture.flat]), conduct, is_breach: false)
  }

  weights = memory.expectations([:flat])
  trust = memory.trust(:flat)
  expect weights[Int(Conduct.push)] == trust.chances and weights.sum() == trust.out_of
}

test "a treaty that's broken without a push makes her doubt the blink, but not a raised tail" {
  gesture = each(Gesture.up, :blink)
  var held = Memory(), pushed = Memory()
  held.judge(Set.of([gesture]), :hold, is_breach: true)
  pushed.judge(Set.of([gesture]), :push, is_breach: true)
  expect held.expectations([gesture]) == if gesture is :blink { [4, 4, 3] } else { [5, 5, 1] }
  expect pushed.expectations([gesture]) == [4, 4, 3]
}

test "the player's word counts every gesture's entries, as if they were one gesture's" {
  var memory = Memory()
  expect memory.word() == Trust { chances: 4, out_of: 6 }
  for gesture in Gesture.all { memory.note_kept(gesture) }
  memory.note_bluff(:flat, :yield)
  memory.note_bluff(:staring, :hold)
  memory.note_bluff(:blink, :push)
  expect memory.word() == Trust { chances: 4 + 11, out_of: 6 + 11 + 2 * 3 }
}
