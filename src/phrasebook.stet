// The sentences that the player's subtitles are made of.
import ./hallway { Matter }
import ./pose { Conduct, Part, Promise }
import ./treaty { Bargain, Deal }

// The first gesture of a pose states what the cat intends.
pub table opening(part: Part, conduct: Conduct, matter: Matter) -> Str {
  :ears | :yield | :hallway  => "After you. I insist, and shall be wounded if you refuse."
  :ears | :yield | :radiator => "After you. I have lately come to find the cold bracing."
  :ears | :yield | :bowl     => "After you. I could not enjoy a morsel until you had dined."
  :ears | :hold  | :hallway  => "I have taken up a position in this hallway, and it is final."
  :ears | :hold  | :radiator => "My claim to the radiator dates from Tuesday, and I maintain it."
  :ears | :hold  | :bowl     => "There is a line for the bowl, and I have the honor to be it."
  :ears | :push  | :hallway  => "I am coming through, and regret in advance whatever is in the way."
  :ears | :push  | :radiator => "I shall shortly be on the radiator, by way of you if need be."
  :ears | :push  | :bowl     => "Whoever stands between me and the bowl does so as a combatant."
  :tail | :yield | :hallway  => "I have no ambitions in this hallway, and am barely even in it."
  :tail | :yield | :radiator => "I renounce the radiator, for myself and my heirs."
  :tail | :yield | :bowl     => "I shall be content with whatever you leave around the rim."
  :tail | :hold  | :hallway  => "I have established a permanent mission on this floorboard."
  :tail | :hold  | :radiator => "I am prepared to wait for the radiator until spring."
  :tail | :hold  | :bowl     => "The road to the bowl is closed. I am what has closed it."
  :tail | :push  | :hallway  => "My forces are massing at the rear, and will shortly advance."
  :tail | :push  | :radiator => "My patience concerning the radiator is now exhausted."
  :tail | :push  | :bowl     => "I have not eaten for minutes, and cannot answer for my actions."
  :eyes | :yield | :hallway  => "I have noticed something on the wall. Pray go by while I study it."
  :eyes | :yield | :radiator => "Should someone take the radiator, I would be unlikely to notice."
  :eyes | :yield | :bowl     => "I was not aware that there was a bowl. Do help yourself."
  :eyes | :hold  | :hallway  => "I have considered your wish to pass, and am unmoved."
  :eyes | :hold  | :radiator => "I do not recognize your claim to the radiator, and shall stay put."
  :eyes | :hold  | :bowl     => "I view your designs on the bowl with grave and stationary concern."
  :eyes | :push  | :hallway  => "I require the exact piece of floor on which you are standing."
  :eyes | :push  | :radiator => "I can see the radiator through you, and mean to take that route."
  :eyes | :push  | :bowl     => "I am looking at my dinner. You appear to be in front of it."
}

// A gesture that agrees with the one before it. The ears always come first, so they never do.
pub table emphasis(part: Part, conduct: Conduct) -> Str {
  :eyes | :yield => "I shall not even watch."
  :eyes | :hold  => "The matter is not open to review."
  :eyes | :push  => "Please regard this as the final notice."
  _     | :yield => "Accept the assurances of my lowest consideration."
  _     | :hold  => "I have cleared my calendar."
  _     | :push  => "The necessary preparations are well advanced."
}

// A gesture that contradicts the one before it. It follows a hedge, such as "That said,". Only the
// ears say "After you", and only the tail is sure to be answering them.
pub table qualification(part: Part, earlier: Conduct, later: Conduct) -> Str {
  _     | :yield | :hold  => "my withdrawal will not involve my moving."
  :tail | :yield | :push  => "by 'after' I may, in certain respects, mean 'before'."
  _     | :yield | :push  => "my deference may, from the front, resemble a charge."
  _     | :hold  | :yield => "my position is immovable only in the sense that I will move."
  _     | :hold  | :push  => "I may do some of my staying put at speed, toward you."
  _     | :push  | :yield => "the offensive may take the form of a retreat."
  _     | :push  | :hold  => "the advance will be conducted from a seated position."
  _     | _      | _      => "I agree with myself."
}

pub table hedge(part: Part) -> Str {
  :ears => "That said,"
  :tail => "That said, and my tail is most insistent on this,"
  :eyes => "I am, er, obliged to add that"
}

pub table proposal(deal: Deal) -> Text {
  :single(:she_first) => "your precedence be recognized in perpetuity"
  :single(:turns)     => "we take turns, like civilized predators"
  :single(:you_first) => "my precedence be recognized in perpetuity"
  :bargain(bargain)   => trade(bargain)
}

pub table provision(deal: Deal) -> Text {
  :single(:she_first) => "you shall go first"
  :single(:turns)     => "we shall take turns"
  :single(:you_first) => "I shall go first"
  :bargain(bargain)   => trade(bargain)
}

fn trade(bargain: Bargain) -> Text {
  "the {bargain.yours.name} shall be mine, and the {bargain.hers.name} yours"
}

// A gesture that the other cat can't see.
pub table aside(promise: Promise) -> Str {
  :conduct(:yield) => "I am prepared to fold at once."
  :conduct(:hold)  => "I am going nowhere."
  :conduct(:push)  => "I am measuring the distance."
  :peace           => "I am, in fact, rather fond of you."
}

pub const retraction = "Kindly disregard my tail, which does not speak for this government."
pub const muddle = "I trust that this is clear."
pub const no_comment = "I am a cat, and I am here. I have no further statement at this time."
pub const ultimatum = "This is, you understand, a friendly ultimatum."
pub const goodwill = "I mean you no harm."
pub const awkward_goodwill = "I mean you no harm, apart from the harm described above."
