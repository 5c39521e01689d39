// The pages that the player can ask for: the rules, the gestures, and her ledger.
import ./game { Game }
import ./hallway { Matter }
import ./memory { Record }
import ./outcome { Relations, max_level }
import ./pose { Gesture, Part, Promise }
import ./treaty_narration

pub fn introduction() -> List<Text> {
  """
    AFTER YOU, SAID THE CAT

    The hallway is one cat wide. Every day you meet the Duchess in it. Win her
    over to treaties on the hallway, the radiator and the bowl.

    Set a part, such as `ears flat` or `tail low`, and read your subtitle. Then
    `show` her the pose, and `yield`, `hold` or `push`. For the rest, `help`.
    """.lines()
    .map(line => Text(line))
}

pub fn help() -> List<Text> {
  """
    SIGNAL, one part to a line. Each gesture promises what you will do:
               I'll yield   I'll hold       I'll push      I won't push
               ears aside   ears forward    ears flat
               tail low     tail wrapped    tail lashing   tail up
               eyes away    eyes narrowed   eyes staring   blink
      paw      points at a matter, as in `paw bowl`, and promises nothing
      relax    relaxes every part, or just one, as in `relax tail`
      show     shows her the pose, as often as you like

    ACT, to end the day. Every signal that she saw today is then judged.
      yield    Let her go first. It wins goodwill, and costs a little respect.
               But keeping a treaty on her turn wins 1 respect, if that's below 4.
      hold     Stand fast, and go first if she yields, which wins respect.
      push     Go first, unless she pushes too. It wins respect, at a price.
    Her ears may bluff, but her tail never lies. It tells what she will do
    if you act next, and binds her no longer than that.

    TREATIES need her goodwill, her respect, and her trust in your blink.
      tail up  proposes that you take turns on today's matter. With ears flat
               you go first, and with ears aside she does.
      blink    assents. It's signed when you both blink at the same terms.
    A blink, a raised tail or a paw lasts for one showing. Your ears still
    promise, so if she refuses a demand to go first, either they or your tail
    will have lied.
    To hold or push on her turn breaks the treaty. Your blink sealed it, so
    any breach makes the blink false, even if you didn't blink that day.
    A raised tail is false only if you push.

    BARGAINS trade one matter for another. With tail up, point your paw at
    another matter than today's. With ears flat, today's is yours and the other
    hers. With ears aside, it's the reverse. She has to see that tail and those
    ears, and each of you has to get something new.
    Your word has to be above two thirds. It's her trust in all your signals
    together, and the last row of `status`. True signals can always mend it.
    She ranks the hallway 0, the radiator 1 and the bowl 2. She needs respect 4,
    and goodwill 5, plus the rank of your matter, minus the rank of hers, give or
    take her mood.
    While a bargain is on the table, a blink in a pose that proposes a single
    treaty assents to nothing. If she accepts that treaty, blink again to sign it.
    A bargain is one treaty. If you break it, or you both sign anything new on
    either of its matters, all of it ends.

    An AMNESTY comes with the signing that brings peace: she starts a fresh page
    for each gesture that has bluffed her, unless she trusts it more than a new one.

    ASK: look, status (her trust, and your treaties), help, quit
    """.lines()
    .map(line => Text(line))
}

pub fn gestures_of(part: Part) -> List<Text> {
  gestures = Gesture.all.filter(gesture => gesture.part == part)
  menu(part.name, "say", gestures.map(gesture => choice(gesture.label(), meaning(gesture.promise))))
}

pub fn matters() -> List<Text> {
  menu(
    "paw",
    "point at",
    Matter.all.map(matter => choice("paw {matter.name}", "the {matter.name}")),
  )
}

// What the player can do with one part of the body, which can always be relaxed too.
fn menu(part: Str, verb: Str, take choices: List<Text>) -> List<Text> {
  choices.insert(0, "With your {part}, you can {verb}:")
  choices.push(choice("{part} relaxed", "nothing"))
  choices
}

inline fn choice(command: Str, effect: Str) -> Text { "  {command.pad_end(15)}{effect}" }

table meaning(promise: Promise) -> Str {
  :conduct(:yield) => "I'll yield"
  :conduct(:hold)  => "I'll hold"
  :conduct(:push)  => "I'll push"
  :peace           => "I won't push"
}

pub fn status(game: Game) -> List<Text> {
  Relations { goodwill, respect } = game.relations
  ["Her ledger:      promises      true  false  trust"]
    + Gesture.all.map(
      gesture => ledger_row(gesture.label(), meaning(gesture.promise), game.memory.record(gesture))
    )
    + [ledger_row("your word", "all of these", game.memory.totals()), "Treaties:"]
    + treaty_narration.treaty_list(game)
    + [
      "Goodwill {goodwill}/{max_level}, respect {respect}/{max_level}.",
      "Times that each has gone first: you {game.score.you}, the Duchess {game.score.her}.",
    ]
}

fn ledger_row(label: Str, promise: Str, record: Record) -> Text {
  "  {label.pad_end(15)}{promise.pad_end(12)}"
    + "{record.kept}".pad_start(6)
    + "{record.bluff_count()}".pad_start(7)
    + "{record.trust().percent()}%".pad_start(7)
}
