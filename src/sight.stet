// What one cat can see of the other.
import json { Json }
import ./pose { Part, Pose }

// Whatever is in the way hides the same part of both cats.
pub table Cover | hides: Part? | place: Str {
  nothing       | none         | "in plain view"
  coat          | :ears        | "behind the coat"
  basket        | :tail        | "behind the laundry basket"
  glare         | :eyes        | "in the glare"
}

// A pose without its hidden part. Only this module can make one, so code that's given a Sight has
// no way to learn what was hidden.
pub type Sight { pub readonly pose: Pose }

pub Sight is Json

pub fn Sight.new(pose: Pose, cover: Cover) -> Sight {
  claim every part: Part {
    result.pose.at(part) == if cover.hides == part { none } else { pose.at(part) }
  }

  claim result.pose.paw == pose.paw

  var visible = copy pose
  if cover.hides is some(part) { visible.relax(part) }
  Sight { pose: visible }
}

test "each cover hides its own part, and no other" {
  pose = Pose { ears: :flat, tail: :low, eyes: :blink }
  expect Sight(pose, :nothing).pose == pose
  expect Sight(pose, :coat).pose == Pose { tail: :low, eyes: :blink }
  expect Sight(pose, :basket).pose == Pose { ears: :flat, eyes: :blink }
  expect Sight(pose, :glare).pose == Pose { ears: :flat, tail: :low }
  expect Sight(Pose { paw: :bowl }, each(Cover.all)).pose.paw == :bowl
}
