import json
import ./game { Game }
import ./hallway { Matter }
import ./memory { Memory }
import ./pose { Gesture, Pose }
import ./scene { Scene }
import ./treaty { Bargain, Treaty }

pub fn pose_of(gestures: [Gesture]) -> Pose {
  var pose = Pose {}
  for gesture in gestures { pose.set(gesture) }
  pose
}

// Every pose that the player can strike without the paw.
pub fn all_poses() -> List<Pose> {
  var poses: List<Pose> = [Pose {}]
  for gesture in Gesture.all {
    for pose in poses.filter(pose => pose.at(gesture.part) is none) {
      poses.push(pose_of(pose.gestures() + [gesture]))
    }
  }

  poses
}

expect all_poses().size == 4 * 5 * 5

pub fn all_poses_and_paws() -> List<Pose> {
  all_poses().flat_map(pose => [pose] + Matter.all.map(paw => Pose { ..pose, paw }))
}

pub fn all_bargains() -> List<Bargain> {
  Matter.all.flat_map(yours => {
    Matter.all.filter(hers => hers != yours).map(hers => Bargain { yours, hers })
  })
}

// A meeting at which she is ready for any terms. It's read as a saved game, since no other module
// can put a Game together.
pub fn summit_at(
  today: Scene,
  treaties: [(Matter, Treaty)] = [],
  bargain: Bargain? = none,
  memory: Memory? = none,
) -> Game {
  var all = copy treaties, link = "null"
  if bargain is some(Bargain { yours, hers }) {
    all.extend([(yours, Treaty(:you_first)), (hers, Treaty(:she_first))])
    link = "\{\"yours\":\"{yours.name}\",\"hers\":\"{hers.name}\"}"
  }

  signed = all.map(((matter, treaty)) => "[\"{matter.name}\",{json.encode(treaty)}]")
  ledger = memory.map(given => json.encode(given)) else `{"records":[["blink",{"kept":1}]]}`
  saved = """
    \{"seed":1,"day":2,
    "today":\{"errand":"{today.errand.name}","mood":"{today.mood.name}","cover":"{today.cover.name}"},
    "memory":{ledger},
    "relations":\{"goodwill":10,"respect":10},
    "treaties":[{signed.join(",")}],"bargain":{link}}
    """
  json.decode_saved<Game>(saved) catch e { panic("{e}") }
}

// The printed lines as one, so that a test needn't know where they were broken.
pub fn unwrapped(lines: [Text]) -> Text { lines.map(line => Text(line.trim())).join(" ") }

// Whether a subtitle that explains a word, as in "by 'after' I mean", has used that word before.
pub fn explains_only_what_it_said(subtitle: Str) -> Bool {
  lowered = subtitle.lower_ascii()
  (said, some(explanation)) = lowered.cut_text("by '") else return true
  said.contains(explanation.cut('\'').0)
}

expect explains_only_what_it_said("After you. By 'after' I mean 'before'.")
expect not explains_only_what_it_said("Pass. By 'after' I mean 'before'.")
