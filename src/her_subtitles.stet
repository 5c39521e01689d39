// Translates the other cat's pose. She uses the royal plural.
import ./hallway { Matter }
import ./pose { Conduct, Gesture }
import ./rival { Mood }
import ./sight { Sight }
import ./treaty { Deal, Terms, proposed_terms }

// It takes a Sight, so that a subtitle can't give away a part that the player can't see.
// `assented` is what she is blinking at, if anything.
pub fn her_subtitle(sight: Sight, matter: Matter, mood: Mood, assented: Deal?) -> Text
    uses nothing {
  if proposed_terms(sight, :her) is some(terms) {
    return "We lay before you {matter.treaty}, to which we have already assented. {offer(terms)}"
  }

  if assented is some(deal) {
    return "We assent to {deal.title(matter)}. {ratification(mood)}"
  }

  match sight.pose.gestures().filter_map(gesture => promised_conduct(gesture)) {
    [] => "We are present."
    [only] => opening(mood, only)
    [first, second, ..] => {
      rest = if first == second { emphasis(second, matter) } else { qualification(first, second) }
      "{opening(mood, first)} {rest}"
    }
  }
}

fn promised_conduct(gesture: Gesture) -> Conduct? {
  if gesture.promise is :conduct(conduct) { conduct } else { none }
}

table offer(terms: Terms) -> Str {
  :she_first => "It provides that we shall always go first, and that you may watch."
  :turns     => "It provides that you and we shall take turns, beginning, naturally, with us."
  :you_first => "It provides that you shall always go first."
}

table ratification(mood: Mood) -> Str {
  :drowsy   => "That was a blink, and not the beginning of a nap."
  :gracious => "We had always hoped that it would come to this."
  :brisk    => "Have a copy left somewhere that we can sit on it."
  :prickly  => "It is not to be inferred that we like you."
}

table opening(mood: Mood, conduct: Conduct) -> Str {
  :drowsy   | :yield => "Go by, if you must, but do it quietly."
  :drowsy   | :hold  => "We have sat down, and it would be a pity to waste it."
  :drowsy   | :push  => "We shall walk through you, and hope not to wake up."
  :gracious | :yield => "After you, dear colleague. It would give us such pleasure."
  :gracious | :hold  => "With the very warmest regards, we shall be staying here."
  :gracious | :push  => "We do hope that you will enjoy being moved."
  :brisk    | :yield => "Proceed. We can spare you four seconds."
  :brisk    | :hold  => "We have the floor, and do not propose to yield it."
  :brisk    | :push  => "We have an appointment, and you are not it."
  :prickly  | :yield => "Pass, then. It will be remembered."
  :prickly  | :hold  => "We were here before you, and shall be here after."
  :prickly  | :push  => "Remove yourself, or be removed."
}

table emphasis(conduct: Conduct, matter: Matter) -> Str {
  :yield | :hallway  => "We had in any case forgotten where we were going."
  :yield | :radiator => "The radiator has been overrated since the autumn."
  :yield | :bowl     => "One can see the bottom of the bowl, so it is as good as empty."
  :hold  | :hallway  => "You may think of us as a new wall."
  :hold  | :radiator => "We can outwait you, and if necessary the winter."
  :hold  | :bowl     => "Applications for the bowl may be left with us, and will be sat on."
  :push  | :hallway  => "The hallway has always been an integral part of our territory."
  :push  | :radiator => "The radiator has requested our protection."
  :push  | :bowl     => "The kibble is crying out for liberation."
}

table qualification(earlier: Conduct, later: Conduct) -> Str {
  :yield | _     => "You will, of course, have to do it without our moving."
  :hold  | :push => "By 'here' we mean, er, where you are."
  :push  | :hold => "The removal may, er, have to be carried out by you."
  _      | _     => "Failing that, we shall, er, remove ourselves, as a warning."
}
