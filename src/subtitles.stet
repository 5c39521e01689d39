// Translates the player's whole pose into diplomatic prose.
import ./hallway { Matter }
import ./phrasebook
import ./pose { Conduct, Part, Pose }
import ./sight { Cover, Sight }

// All that a subtitle depends on, besides the pose.
pub data Situation { matter: Matter, cover: Cover = :nothing }

// A hidden part becomes an aside, so that the rest is exactly what the other cat is told.
pub fn subtitle(pose: Pose, situation: Situation) -> Text uses nothing {
  cover = situation.cover
  said = statement(Sight(pose, cover).pose, situation)
  hidden_part = cover.hides else return said
  hidden = pose.at(hidden_part) else return said
  "{said} (Off the record, {cover.place}: {phrasebook.aside(hidden.promise)})"
}

fn statement(pose: Pose, situation: Situation) -> Text {
  var sentences = position(pose, situation.matter)
  is_threat = pose.threatens()
  if pose.tail == :up {
    sentences.push(if is_threat { phrasebook.awkward_greeting } else { phrasebook.greeting })
  }

  if pose.eyes == :blink {
    sentences.push(if is_threat { phrasebook.awkward_goodwill } else { phrasebook.goodwill })
  }

  if sentences.is_empty() { phrasebook.no_comment } else { sentences.join(" ") }
}

// What the pose says about the cat's conduct, with each gesture answering the one before it.
fn position(pose: Pose, matter: Matter) -> List<Text> {
  var sentences = List<Text>(), stated = List<Conduct>()
  for gesture in pose.gestures() {
    :conduct(conduct) = gesture.promise else continue
    sentences.push(sentence(gesture.part, conduct, stated, matter))
    stated.push(conduct)
  }

  if Conduct.all.all(conduct => stated.has(conduct)) { sentences.push(phrasebook.muddle) }

  sentences
}

fn sentence(part: Part, conduct: Conduct, stated: [Conduct], matter: Matter) -> Text {
  previous = stated.last() else return phrasebook.opening(part, conduct, matter)
  if conduct == previous { return phrasebook.emphasis(part, conduct) }
  if stated.has(conduct) { return phrasebook.retraction }
  "{phrasebook.hedge(part)} {phrasebook.qualification(previous, conduct)}"
}
