// Tells the player what's happening in the hallway.
import ./game { Game }
import ./her_subtitles { her_subtitle }
import ./layout { caption, paragraph }
import ./outcome { Outcome, Relations, max_level }
import ./portrait
import ./pose { Conduct, Gesture, Part, Pose }
import ./rival { Mood }
import ./sight { Cover, Sight }
import ./subtitles { Situation, subtitle }
import ./treaty { Exchange }
import ./treaty_narration

pub fn morning(game: Game) -> List<Text> {
  today = game.today
  ["", "=== Day {game.day}: the {game.matter().name} ==="]
    + paragraph("The Duchess is {today.errand.purpose}. {temper(today.mood)} {view(today.cover)}")
    + paragraph(treaty_narration.reminder(game))
}

table temper(mood: Mood) -> Str {
  :drowsy   => "She is drowsy, and has a crease down one side."
  :gracious => "She is gracious, having been told that she is beautiful."
  :brisk    => "She is brisk, and has a great deal of nothing to get through."
  :prickly  => "She is prickly, and would like someone to ask why."
}

table view(cover: Cover) -> Str {
  :nothing => ""
  :coat    => "A coat hangs low between you: neither can see the other's ears."
  :basket  => "The laundry basket is out: neither can see the other's tail."
  :glare   => "The sun is glaring off the mirror: neither can see the other's eyes."
}

// For a game that's taken up again in the middle of a day.
pub fn talks_so_far(game: Game) -> List<Text> {
  seen = game.talks.seen.map(gesture => gesture.label()).join(", ")
  paragraph("Today she has already seen: {seen}.")
    + if game.talks.draft is some(deal) { treaty_narration.on_table(deal) } else { [] }
}

pub fn your_pose(game: Game, pose: Pose) -> List<Text> uses nothing {
  // The subtitle is given today's situation, and nothing else from the game.
  claim result[1..] == caption(subtitle(pose, Situation {
    matter: game.today.errand.matter,
    cover: game.today.cover,
    draft: game.talks.draft,
  }))

  situation = Situation { matter: game.matter(), cover: game.today.cover, draft: game.talks.draft }
  ["You: {pose.label()}"] + caption(subtitle(pose, situation))
}

pub fn her_reply(game: Game, exchange: Exchange) -> List<Text> {
  reply = exchange.hers
  today = game.today
  parts = Part.all.map(part => {
    if today.cover.hides == part { "{part.name} hidden" } else { reply.pose.part_label(part) }
  })

  portrait.standoff(exchange.yours, reply, today.cover)
    + ["The Duchess: {parts.join(", ")}"]
    + caption(her_subtitle(reply, game.matter(), today.mood, exchange.her_assent()))
    + paragraph(if exchange.her_assent() is none { forecast(game, exchange.yours) } else { "" })
    + treaty_narration.progress(game, exchange)
}

fn forecast(game: Game, sight: Sight) -> Text {
  if sight.pose.gestures().is_empty() {
    return "She sees no signal, and has no idea what you'll do."
  }

  total = Conduct.all.sum(conduct => game.memory.expectation(sight, conduct))
  odds = Conduct.all.map(conduct => {
    "{conduct.name} {100 * game.memory.expectation(sight, conduct) / total}%"
  })

  "What she thinks you'll do: {odds.join(", ")}."
}

// Tells how the day ended, given the game from just before and just after.
pub fn evening(before: Game, after: Game, outcome: Outcome) -> List<Text> {
  opening =
    paragraph(ending(outcome, before.day % 2 == 0)) + treaty_narration.end_of_bargain(before, after)
  gauges = relations(before.relations, after.relations)
  if outcome is not :signing {
    return opening + Gesture.all.filter_map(gesture => verdict(before, after, gesture)) + [gauges]
  }

  // A signing judges no signal, so any change in her ledger is an amnesty's.
  opening
    + [gauges]
    + amnesty(changed_gestures(before, after))
    + if after.is_at_peace() { treaty_narration.epilogue(after) } else { [] }
}

fn changed_gestures(before: Game, after: Game) -> List<Gesture> {
  claim every gesture: Gesture {
    result.has(gesture) == (after.memory.record(gesture) != before.memory.record(gesture))
  }

  Gesture.all.filter(gesture => after.memory.record(gesture) != before.memory.record(gesture))
}

fn amnesty(pardoned: [Gesture]) -> List<Text> {
  if pardoned.is_empty() { return [] }
  names = pardoned.map(gesture => gesture.label()).join(", ")
  paragraph("An amnesty is declared. She starts a fresh page for: {names}.")
}

table ending(outcome: Outcome, is_even_day: Bool) -> Str {
  :courtesies      | false => "You both give way. 'After you' is said for forty minutes, to general joy."
  :courtesies      | true  => "You both give way, until each has backed into a different room. A triumph."
  :you_gave_way    | false => "You become briefly two-dimensional. She goes first, and is gratified."
  :you_gave_way    | true  => "You give way. She goes first, drawing her whole tail across your face."
  :she_gave_way    | false => "You hold. She discovers an urgent need to wash, and you stroll by."
  :she_gave_way    | true  => "You hold. She withdraws to admire the baseboard, and you go first."
  :vigil           | false => "You both hold. An hour later a human steps over the entire conference."
  :vigil           | true  => "You both hold. The talks continue, asleep, until nobody recalls the topic."
  :she_shoved      | false => "You hold. She pushes through, and you are filed against the wall."
  :she_shoved      | true  => "You hold. She walks over you, one foot at a time, and goes first."
  :you_swept_by    | false => "You push. She has already stepped aside, and finds it all a little loud."
  :you_swept_by    | true  => "You thunder past a cat who was giving way. She notes the breeze."
  :you_shoved      | false => "You push. She is sitting there, and then she is sitting somewhere else."
  :you_shoved      | true  => "You shove past her while she sits. A formal protest is left in a slipper."
  :scuffle         | false => "You both push. There is a frank exchange of fur, and nobody gets through."
  :scuffle         | true  => "You both push. The umbrella stand falls, and both sides blame the dog."
  :signing         | _     => "Noses are touched. She feels that she has been generous enough for now."
  :you_kept_treaty | false => "You give way, as the treaty provides. She goes by at a state pace."
  :you_kept_treaty | true  => "You honor the treaty. She goes first, and almost looks at you."
  :she_kept_treaty | false => "She gives way, as the treaty provides. You go first, slowly."
  :she_kept_treaty | true  => "She honors the treaty, and implies that it was her idea. You go first."
  :breach          | _     => "It was her turn. You go first over her astonishment, and the treaty is void."
}

fn verdict(before: Game, after: Game, gesture: Gesture) -> Text? {
  was = before.memory.record(gesture)
  now = after.memory.record(gesture)
  if now == was { return none }
  finding = if now.kept > was.kept { "proved true" } else { "A BLUFF" }
  "  {gesture.label()}: {finding}. Her trust in it: {was.trust().percent()}% -> {now.trust().percent()}%"
}

fn relations(before: Relations, after: Relations) -> Text {
  "  Goodwill {gauge(before.goodwill, after.goodwill)}, respect {gauge(before.respect, after.respect)}"
}

fn gauge(before: Int, after: Int) -> Text {
  change = if after > before {
    " (+{after - before})"
  } else if after < before {
    " ({after - before})"
  } else {
    ""
  }

  "{after}/{max_level}{change}"
}
