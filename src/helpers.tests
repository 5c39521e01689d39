import ./pose { Gesture, Pose }

pub fn pose_of(gestures: [Gesture]) -> Pose {
  var pose = Pose {}
  for gesture in gestures { pose.set(gesture) }
  pose
}

// Every pose that the player can strike.
pub fn all_poses() -> List<Pose> {
  var poses: List<Pose> = [Pose {}]
  for gesture in Gesture.all {
    for pose in poses.filter(pose => pose.at(gesture.part) is none) {
      poses.push(pose_of(pose.gestures() + [gesture]))
    }
  }

  poses
}

expect all_poses().size == 4 * 5 * 5
