// What a cat can do with its body, and what each gesture promises.
import ./hallway { Matter }

pub type Part = ears | tail | eyes

// What a cat finally does, when the talking is over.
pub type Conduct = yield | hold | push

// A gesture promises one conduct, or else just peace, which is anything but a push.
pub type Promise = conduct(Conduct) | peace

pub table Gesture | part: Part | promise: Promise {
  aside           | :ears      | :conduct(:yield)
  forward         | :ears      | :conduct(:hold)
  flat            | :ears      | :conduct(:push)
  low             | :tail      | :conduct(:yield)
  wrapped         | :tail      | :conduct(:hold)
  lashing         | :tail      | :conduct(:push)
  up              | :tail      | :peace
  away            | :eyes      | :conduct(:yield)
  narrowed        | :eyes      | :conduct(:hold)
  staring         | :eyes      | :conduct(:push)
  blink           | :eyes      | :peace
}

pub fn Gesture.is_kept_by(self, conduct: Conduct) -> Bool {
  match @promise {
    :conduct(promised) => conduct == promised
    :peace => conduct is not :push
  }
}

pub fn Gesture.label(self) -> Text {
  if self is :blink { "slow blink" } else { "{@part.name} {@name}" }
}

// A part that's none is relaxed, and says nothing. The paw only points. It's neither a Part nor a
// Gesture, so it can't be hidden or judged.
// It's saved, so read `has_every_part` in saved_game.stet before you add a field.
pub data Pose {
  ears: Gesture? = none,
  tail: Gesture? = none,
  eyes: Gesture? = none,
  paw: Matter? = none,
} where suits(ears, :ears) and suits(tail, :tail) and suits(eyes, :eyes)

fn suits(gesture: Gesture?, part: Part) -> Bool { gesture is none or gesture?.part == part }

pub fn Pose.at(self, part: Part) -> Gesture? {
  match part {
    :ears => @ears
    :tail => @tail
    :eyes => @eyes
  }
}

pub fn Pose.set(edit self, gesture: Gesture) { @put(gesture.part, gesture) }

pub fn Pose.relax(edit self, part: Part) { @put(part, none) }

fn Pose.put(edit self, part: Part, gesture: Gesture?) {
  require suits(gesture, part)

  match part {
    :ears => @ears = gesture
    :tail => @tail = gesture
    :eyes => @eyes = gesture
  }
}

// A blink or a raised tail lasts for one showing, so that a leftover blink can't assent to her next
// offer, and a leftover proposal can't get in the way of accepting it. So does the paw.
pub fn Pose.once_shown(self) -> Pose {
  Pose {
    ears: @ears,
    tail: if @tail == :up { none } else { @tail },
    eyes: if @eyes == :blink { none } else { @eyes },
    paw: none,
  }
}

pub fn Pose.gestures(self) -> List<Gesture> { Part.all.filter_map(part => @at(part)) }

pub fn Pose.threatens(self) -> Bool {
  @gestures().any(gesture => gesture.promise == :conduct(:push))
}

pub fn Pose.label(self) -> Text {
  parts = Part.all.map(part => @part_label(part)).join(", ")
  if @paw is some(matter) { "{parts}, paw at the {matter.name}" } else { parts }
}

pub fn Pose.part_label(self, part: Part) -> Text { @at(part)?.label() else "{part.name} relaxed" }

test "each part is set on its own" {
  var pose = Pose {}
  pose.set(:flat)
  pose.set(:blink)
  pose.set(:aside)
  expect pose.label() == "ears aside, tail relaxed, slow blink"
  pose.relax(:ears)
  expect pose.gestures() == [:blink]
}
