// Tells the player where the treaties stand.
import ./diplomacy { Objection }
import ./game { Game }
import ./hallway { Matter }
import ./layout { paragraph }
import ./memory { initial_percent }
import ./treaty { Deal, Exchange, Terms, bargain_name, proposal }

table summary(terms: Terms) -> Str {
  :she_first => "She goes first"
  :turns     => "You take turns"
  :you_first => "You go first"
}

table provisions(deal: Deal) -> Text {
  :single(terms)    => "{summary(terms)}."
  :bargain(bargain) => "The {bargain.yours.name} is yours, and the {bargain.hers.name} hers."
}

// What today's treaty asks of the player. It's empty if there's none.
pub fn reminder(game: Game) -> Text {
  claim result.is_empty() == (game.entitled() is none)
  claim if game.entitled() == :her {
    result.ends_with("she goes first today. Yield, or you break it.")
  }

  claim if game.entitled() == :you {
    result.ends_with("you go first today. Hold, and she will give way.")
  }

  treaty = match game.traded_for(game.matter()) {
    some(other) => "the {bargain_name}, and in exchange for the {other.name}"
    none => Text(game.matter().treaty)
  }

  match game.entitled() {
    some(:her) => "Under {treaty}, she goes first today. Yield, or you break it."
    some(:you) => "Under {treaty}, you go first today. Hold, and she will give way."
    none => ""
  }
}

// What an exchange did for the treaty, given the game before it.
pub fn progress(game: Game, exchange: Exchange) -> List<Text> {
  if exchange.agreement() is some(deal) {
    return ["SIGNED: {deal.title(game.matter())}. {provisions(deal)}"]
  }

  var lines = List<Text>()
  if exchange.draft is some(:bargain(_)) and exchange.her_assent() is not some(:bargain(_)) {
    lines.push("The {bargain_name} is off the table.")
  }

  if proposal(exchange.yours, :you, game.matter()) is some(deal)
      and game.position().objection(deal) is some(why) {
    lines += paragraph("She declines: {reason(why, game)}")
  }

  if exchange.her_assent() is some(deal) { lines += on_table(deal) }

  lines
}

pub fn on_table(deal: Deal) -> List<Text> {
  paragraph("On the table: {provisions(deal)} To sign, `blink` and `show`.")
}

fn reason(objection: Objection, game: Game) -> Text {
  match objection {
    :cannot_see_eyes => "nothing can be signed in this glare, since a blink can't be seen."
    :already_in_force => "those are the terms that you already have."
    :half_in_force => "a bargain has to give each of you something new."
    :doubts_blink => "she doesn't yet trust your slow blink. It's at {game.memory.trust(:blink).percent()}%, and has to "
      + "be above {initial_percent}%. Blink, and then don't push."
    :doubts_word =>
      "she remembers your bluffs. Your word is at {game.memory.word().percent()}%, and a bargain "
        + "needs it above {initial_percent}%."
    :needs_goodwill(level) =>
      "she doesn't like you enough. Today those terms need goodwill {level}, and "
        + "you have {game.relations.goodwill}."
    :needs_respect(level) =>
      "she doesn't take you seriously. Those terms need respect {level}, and you "
        + "have {game.relations.respect}."
  }
}

// Tells of a matter that has lost its treaty because a bargain ended over its other half.
pub fn end_of_bargain(before: Game, after: Game) -> List<Text> {
  Matter.all
    .filter(
      matter => matter != before.matter()
        and before.treaties.has(matter)
        and not after.treaties.has(matter)
    )
    .map(matter => "The {bargain_name} is at an end, and the {matter.name} has no treaty.")
}

pub fn treaty_list(game: Game) -> List<Text> {
  Matter.all.map(matter => "  {"{matter.name}:".pad_end(10)}{standing(game, matter)}")
}

fn standing(game: Game, matter: Matter) -> Text {
  terms = game.terms_on(matter) else return "No treaty."
  other = game.traded_for(matter) else return "{summary(terms)}."
  "{summary(terms)}, in exchange for the {other.name}."
}

pub fn epilogue(game: Game) -> List<Text> {
  advantage = Matter.all.count(matter => game.terms_on(matter) == :you_first)
    - Matter.all.count(matter => game.terms_on(matter) == :she_first)
  can_improve = advantage < Matter.all.size
  purpose = if can_improve { "keep the peace or improve its terms" } else { "keep the peace" }
  ["", "*** PEACE IN OUR HALLWAY, after {(game.day - 1).with_noun("day", "days")} ***"]
    + treaty_list(game)
    + paragraph("{judgment(advantage)} You may stay, to {purpose}, or quit.")
}

table judgment(advantage: Int) -> Str {
  3     => "History will call you the Sun Cat. The Duchess will call it her own idea."
  1..=2 => "History will call you a Great Power, and the Duchess will not call you at all."
  0     => "History will call it a Concert of Equals. You are found asleep in one heap."
  -3    => "History will call you the Doormat. It is warm work, and you are much loved."
  else  => "History will call you a Junior Partner, with full rights to the second-best sunbeam."
}
