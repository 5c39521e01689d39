// What the tests of several modules share.
import ./game { Game, Score }
import ./hallway { Errand, Matter }
import ./memory { Record }
import ./narration { evening, her_reply }
import ./outcome { Level }
import ./pose { Conduct, Gesture, Pose }
import ./rival { Mood }
import ./scene { Day, Seed }
import ./session { Session }
import ./sight { Cover }
import ./treaty { Bargain, Terms }

// The game that a test starts from, unless that's a new one. A test names only what's special. By
// default it's a radiator day in plain view, and she is ready to sign any terms.
pub data Setup {
  seed: Seed = 1,
  day: Day = 2,  // It has to be above every count in the ledger and the score.
  errand: Errand = :chill,
  mood: Mood = :drowsy,
  cover: Cover = :nothing,
  goodwill: Level = 10,
  respect: Level = 10,
  ledger: List<(Gesture, Record)> = [page(:blink, kept: 1)],
  treaties: List<(Matter, Terms)> = [],
  your_turns: List<Matter> = [],  // Under any other treaty of turns, hers is next.
  bargain: Bargain? = none,       // Its halves are added to the treaties.
  score: Score = Score {},
}

// It's read as the program reads a file, so no test can start from a game that would be refused.
pub fn Setup.game(self) -> Game {
  Game.from_saved(@saved()) else panic("the program would refuse {@saved()}")
}

pub fn Setup.sitting(self) -> Session { Session(@game()) }

// This is written by hand, with the talks in their first layout, so it doesn't follow the encoder.
pub fn Setup.saved(self) -> Text {
  var treaties = copy @treaties, bargain = ""
  if @bargain is some(Bargain { yours, hers }) {
    treaties.extend([(yours, :you_first), (hers, :she_first)])
    bargain = ",\"bargain\":\{\"yours\":\"{yours.name}\",\"hers\":\"{hers.name}\"}"
  }

  signed = treaties.map(((matter, terms)) => {
    is_yours = terms is :you_first or (terms is :turns and @your_turns.has(matter))
    entitled = if is_yours { "you" } else { "her" }
    "[\"{matter.name}\",\{\"terms\":\"{terms.name}\",\"entitled\":\"{entitled}\"}]"
  })

  pages = @ledger.map(((gesture, record)) => {
    "[\"{gesture.name}\",\{\"kept\":{record.kept},\"bluffs\":{record.bluffs}}]"
  })

  """
    \{"seed":{@seed},"day":{@day},
    "today":\{"errand":"{@errand.name}","mood":"{@mood.name}","cover":"{@cover.name}"},
    "talks":\{"latest":\{"pose":\{}},"seen":[]},
    "memory":\{"records":[{pages.join(",")}]},
    "relations":\{"goodwill":{@goodwill},"respect":{@respect}},
    "treaties":[{signed.join(",")}]{bargain},
    "score":\{"you":{@score.you},"her":{@score.her}}}
    """
}

// She goes first in everything, and has neither goodwill nor respect.
pub fn doormat() -> Setup {
  Setup {
    seed: 6,
    day: 7,
    errand: :patrol,
    mood: :gracious,
    goodwill: 0,
    respect: 0,
    ledger: [page(:blink, kept: 3)],
    treaties: treaties_on([:bowl, :radiator, :hallway], :she_first),
  }
}

// A page of her ledger. Its bluffs are filed under a push, or under a hold if it promises to push.
pub fn page(gesture: Gesture, kept: Int, bluffs: Int = 0) -> (Gesture, Record) {
  instead: Conduct = if gesture.is_kept_by(:push) { :hold } else { :push }
  var record = Record { kept }
  record.bluffs[Int(instead)] = bluffs
  (gesture, record)
}

// The same terms on each of these matters.
pub fn treaties_on(matters: [Matter], terms: Terms) -> List<(Matter, Terms)> {
  matters.map(matter => (matter, terms))
}

pub fn pose_of(gestures: [Gesture]) -> Pose {
  var pose = Pose {}
  for gesture in gestures { pose.set(gesture) }
  pose
}

// Every pose that the player can strike without the paw.
pub fn all_poses() -> List<Pose> {
  var poses: List<Pose> = [Pose {}]
  for gesture in Gesture.all {
    for pose in poses.filter(pose => pose.at(gesture.part) is none) {
      poses.push(pose_of(pose.gestures() + [gesture]))
    }
  }

  poses
}

expect all_poses().size == 4 * 5 * 5

pub fn all_poses_and_paws() -> List<Pose> {
  all_poses().flat_map(pose => [pose] + Matter.all.map(paw => Pose { ..pose, paw }))
}

pub fn all_bargains() -> List<Bargain> {
  Matter.all.flat_map(yours => {
    Matter.all.filter(hers => hers != yours).map(hers => Bargain { yours, hers })
  })
}

// Types these lines, and returns what the last one prints, unwrapped.
pub fn play(edit sitting: Session, lines: [Text]) -> Text {
  var printed = List<Text>()
  for line in lines { printed = sitting.respond(line) }
  unwrapped(printed)
}

// The lines that strike this pose, starting from a relaxed one.
pub fn lines_for(pose: Pose) -> List<Text> {
  pose.gestures().map(gesture => Text(gesture.name))
    + if pose.paw is some(matter) { ["paw {matter.name}"] } else { [] }
}

// Shows the gestures, acts, and returns what's told of the evening.
pub fn end_of_day(edit game: Game, gestures: [Gesture], conduct: Conduct) -> List<Text> {
  _ = game.show(pose_of(gestures))
  before = copy game
  outcome = game.act(conduct)
  evening(before, game, outcome)
}

// What's told of her reply to these gestures, unwrapped.
pub fn reply_to(take game: Game, gestures: [Gesture]) -> Text {
  before = copy game
  exchange = game.show(pose_of(gestures))
  unwrapped(her_reply(before, exchange))
}

// For generated play. An offer is a case of its own, since few random poses propose a bargain.
pub type Move =
  | show(List<Gesture>)
  | offer(is_yours: Bool, paw: Matter, blinks: Bool)
  | act(Conduct)

pub fn make_moves(edit game: Game, moves: [Move]) {
  for move in moves {
    match move {
      :show(gestures) => _ = game.show(pose_of(gestures))
      :offer(is_yours, paw, blinks) => {
        ears: Gesture = if is_yours { :flat } else { :aside }
        _ = game.show(Pose { ears, tail: :up, eyes: if blinks { :blink } else { none }, paw })
      }
      :act(conduct) => _ = game.act(conduct)
    }
  }
}

// The printed lines as one, so that a test needn't know where they were broken.
pub fn unwrapped(lines: [Text]) -> Text { lines.map(line => Text(line.trim())).join(" ") }

// Whether a subtitle that explains a word, as in "by 'after' I mean", has used that word before.
pub fn explains_only_what_it_said(subtitle: Str) -> Bool {
  lowered = subtitle.lower_ascii()
  (said, some(explanation)) = lowered.cut_text("by '") else return true
  said.contains(explanation.cut('\'').0)
}

expect explains_only_what_it_said("After you. By 'after' I mean 'before'.")
expect not explains_only_what_it_said("Pass. By 'after' I mean 'before'.")
