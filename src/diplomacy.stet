// Which terms the other cat will accept, and which she offers.
import ./hallway { Matter }
import ./memory { Trust }
import ./outcome { Relations, max_level }
import ./pose { Pose }
import ./rival { Mood }
import ./scene { Scene }
import ./sight { Sight }
import ./treaty { Terms, assent, her_offer, proposal }

// Her trust in the slow blink has to be above this, which is where it starts.
pub const blink_threshold = Trust { chances: 2, out_of: 3 }

pub table goodwill_price(terms: Terms) -> Int {
  :she_first => 4
  :turns     => 5
  :you_first => 7
}

pub table respect_price(terms: Terms) -> Int {
  :she_first => 0
  :turns     => 4
  :you_first => 8
}

table matter_surcharge(matter: Matter) -> Int {
  :hallway  => 0
  :radiator => 1
  :bowl     => 2
}

table mood_surcharge(mood: Mood) -> Int {
  :gracious         => -1
  :drowsy or :brisk => 0
  :prickly          => 1
}

pub type Objection =
  | cannot_see_eyes
  | already_in_force
  | doubts_blink
  | needs_goodwill(Int)
  | needs_respect(Int)

// All that she weighs. `in_force` is the treaty on today's matter.
pub data Position { today: Scene, relations: Relations, blink_trust: Trust, in_force: Terms? }

pub fn Position.objection(self, terms: Terms) -> Objection? {
  // What she says is lacking is lacking, and the level that she needs is on the gauge.
  claim match result {
    some(:cannot_see_eyes) => @today.cover == :glare
    some(:already_in_force) => @in_force == terms
    some(:doubts_blink) => 6 * @blink_trust.chances <= 4 * @blink_trust.out_of
    some(:needs_goodwill(level)) => @relations.goodwill < level <= max_level
    some(:needs_respect(level)) => @relations.respect < level <= max_level
    none => true
  }

  if @today.cover.hides == :eyes { return :cannot_see_eyes }
  if @in_force == terms { return :already_in_force }
  if not blink_threshold.is_below(@blink_trust) { return :doubts_blink }
  goodwill =
    goodwill_price(terms) + matter_surcharge(@today.errand.matter) + mood_surcharge(@today.mood)
  if @relations.goodwill < goodwill { return :needs_goodwill(goodwill) }
  if @relations.respect < respect_price(terms) { return :needs_respect(respect_price(terms)) }
  none
}

// Her answer to a proposal or a blink: assent, an offer of her own, or none if she has neither.
pub fn Position.answer(self, yours: Sight, draft: Terms?) -> Pose? {
  asked = proposal(yours, :you) else assent(yours, :you, draft)
  if asked is some(terms) and @objection(terms) is none { return Pose { eyes: :blink } }
  if asked is none and yours.pose.eyes != :blink { return none }
  if @can_offer(:turns) { return her_offer(:turns) }
  if @can_offer(:she_first) { return her_offer(:she_first) }
  none
}

// She doesn't reopen a treaty, or make an offer that the player would misread for want of a part.
fn Position.can_offer(self, terms: Terms) -> Bool {
  @in_force is none
    and @objection(terms) is none
    and assent(Sight(her_offer(terms), @today.cover), :her, none) == terms
}
