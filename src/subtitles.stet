// Translates the player's whole pose into diplomatic prose.
import ./hallway { Matter }
import ./phrasebook
import ./pose { Conduct, Part, Pose }
import ./sight { Cover, Sight }
import ./treaty { Deal, assent, proposal }

// All that a subtitle depends on, besides the pose. No field has a default, so that none can be
// left out by mistake.
pub data Situation { matter: Matter, cover: Cover, draft: Deal? }

// A hidden part becomes an aside, so that the rest is exactly what the other cat is told.
pub fn subtitle(pose: Pose, situation: Situation) -> Text uses nothing {
  cover = situation.cover
  said = statement(Sight(pose, cover), situation)
  hidden_part = cover.hides else return said
  hidden = pose.at(hidden_part) else return said
  "{said} (Off the record, {cover.place}: {phrasebook.aside(hidden.promise)})"
}

fn statement(sight: Sight, situation: Situation) -> Text {
  pose = sight.pose
  matter = situation.matter
  proposed = proposal(sight, :you, matter)
  var sentences = intentions(pose, matter)
  if proposed is some(deal) {
    sentences.push("I propose, as {deal.title(matter)}, that {phrasebook.proposal(deal)}.")
    if pose.threatens() { sentences.push(phrasebook.ultimatum) }
  }

  if assent(sight, :you, matter, situation.draft) is some(deal) {
    sentences.push("I hereby assent that {phrasebook.provision(deal)}.")
  } else if pose.eyes == :blink {
    sentences.push(if pose.threatens() { phrasebook.awkward_goodwill } else { phrasebook.goodwill })
  }

  if sentences.is_empty() { sentences.push(phrasebook.no_comment) }
  if pose.paw is some(pointed) and proposed is not some(:bargain(_)) {
    sentences.push("I merely draw attention to the {pointed.name}.")
  }

  sentences.join(" ")
}

// What the pose says about the cat's conduct, with each gesture answering the one before it.
fn intentions(pose: Pose, matter: Matter) -> List<Text> {
  var sentences = List<Text>(), stated = List<Conduct>()
  for gesture in pose.gestures() {
    :conduct(conduct) = gesture.promise else continue
    sentences.push(sentence(gesture.part, conduct, stated, matter))
    stated.push(conduct)
  }

  if Conduct.all.all(conduct => stated.has(conduct)) { sentences.push(phrasebook.muddle) }

  sentences
}

fn sentence(part: Part, conduct: Conduct, stated: [Conduct], matter: Matter) -> Text {
  previous = stated.last() else return phrasebook.opening(part, conduct, matter)
  if conduct == previous { return phrasebook.emphasis(part, conduct) }
  if stated.has(conduct) { return phrasebook.retraction }
  "{phrasebook.hedge(part)} {phrasebook.qualification(part, previous, conduct)}"
}
