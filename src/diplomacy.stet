// Which terms the other cat will accept, and which she offers.
import ./hallway { Matter }
import ./memory { Trust }
import ./outcome { Relations, max_level }
import ./pose { Pose }
import ./rival { Mood }
import ./scene { Scene }
import ./sight { Sight }
import ./treaty { Bargain, Deal, Terms, assent, her_offer, proposal }

table goodwill_price(deal: Deal, matter: Matter) -> Int {
  :single(:she_first) | _ => 4 + rank(matter)
  :single(:turns)     | _ => 5 + rank(matter)
  :single(:you_first) | _ => 7 + rank(matter)
  :bargain(bargain)   | _ => 5 + rank(bargain.yours) - rank(bargain.hers)
}

pub table respect_price(deal: Deal) -> Int {
  :single(:she_first) => 0
  :single(:turns)     => 4
  :single(:you_first) => 8
  :bargain(_)         => 4
}

table rank(matter: Matter) -> Int {
  :hallway  => 0
  :radiator => 1
  :bowl     => 2
}

table mood_surcharge(mood: Mood) -> Int {
  :gracious         => -1
  :drowsy or :brisk => 0
  :prickly          => 1
}

pub type Objection =
  | cannot_see_eyes
  | already_in_force
  | half_in_force
  | doubts_blink
  | doubts_word
  | needs_goodwill(Int)
  | needs_respect(Int)

// All that she weighs. `in_force` has the terms on each matter, in order.
pub data Position {
  today: Scene,
  relations: Relations,
  blink_trust: Trust,
  word: Trust,
  in_force: [Terms?; 3],
}

fn Position.terms_on(self, matter: Matter) -> Terms? { @in_force[Int(matter)] }

pub fn Position.objection(self, deal: Deal) -> Objection? {
  // What she says is lacking is lacking, and the level that she needs is on the gauge.
  claim match result {
    some(:cannot_see_eyes) => @today.cover == :glare
    some(:already_in_force) => deal is :single(terms) and @terms_on(@today.errand.matter) == terms
    some(:half_in_force) => deal is :bargain(Bargain { yours, hers })
      and (@terms_on(yours) == :you_first or @terms_on(hers) == :she_first)
    some(:doubts_blink) => 6 * @blink_trust.chances <= 4 * @blink_trust.out_of
    some(:doubts_word) => deal is :bargain(_) and 3 * @word.chances <= 2 * @word.out_of
    some(:needs_goodwill(level)) => @relations.goodwill < level <= max_level
    some(:needs_respect(level)) => @relations.respect < level <= max_level
    none => true
  }

  matter = @today.errand.matter
  if @today.cover.hides == :eyes { return :cannot_see_eyes }
  match deal {
    :single(terms) => if @terms_on(matter) == terms { return :already_in_force }
    :bargain(Bargain { yours, hers }) => if @terms_on(yours) == :you_first
        or @terms_on(hers) == :she_first {
      return :half_in_force
    }
  }

  if not @blink_trust.is_above_initial() { return :doubts_blink }
  if deal is :bargain(_) and not @word.is_above_initial() { return :doubts_word }
  goodwill = goodwill_price(deal, matter) + mood_surcharge(@today.mood)
  if @relations.goodwill < goodwill { return :needs_goodwill(goodwill) }
  if @relations.respect < respect_price(deal) { return :needs_respect(respect_price(deal)) }
  none
}

// Her answer to a proposal or a blink: assent, an offer of her own, or none if she has neither.
pub fn Position.answer(self, yours: Sight, draft: Deal?) -> Pose? {
  matter = @today.errand.matter
  asked = proposal(yours, :you, matter) else assent(yours, :you, matter, draft)
  if asked is some(deal) and @objection(deal) is none { return Pose { eyes: :blink } }
  if asked is none and yours.pose.eyes != :blink { return none }
  if @can_offer(:turns) { return her_offer(:turns) }
  if @can_offer(:she_first) { return her_offer(:she_first) }
  none
}

// She doesn't reopen a treaty, or make an offer that the player would misread for want of a part.
fn Position.can_offer(self, terms: Terms) -> Bool {
  matter = @today.errand.matter
  @terms_on(matter) is none
    and @objection(:single(terms)) is none
    and assent(Sight(her_offer(terms), @today.cover), :her, matter, none) == :single(terms)
}
