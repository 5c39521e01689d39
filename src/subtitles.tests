import ./helpers { all_poses, all_poses_and_paws, explains_only_what_it_said, pose_of }
import ./pose { Gesture }
import ./treaty { Bargain }

fn about(matter: Matter, cover: Cover = :nothing, draft: Deal? = none) -> Situation {
  Situation { matter, cover, draft }
}

fn in_hallway(gestures: [Gesture]) -> Text { subtitle(pose_of(gestures), about(:hallway)) }

expect in_hallway([]) == phrasebook.no_comment

expect in_hallway([:forward, :wrapped])
  == "I have taken up a position in this hallway, and it is final. I have cleared my calendar."

expect in_hallway([:aside, :lashing])
  == "After you. I insist, and shall be wounded if you refuse. That said, and my tail is most "
    + "insistent on this, by 'after' I may, in certain respects, mean 'before'."

expect in_hallway([:aside, :lashing, :away]).ends_with(phrasebook.retraction)
expect in_hallway([:aside, :lashing, :narrowed]).ends_with(phrasebook.muddle)

expect in_hallway([:low, :staring])
  .ends_with("my deference may, from the front, resemble a charge.")

expect in_hallway([:flat, :blink]).ends_with(phrasebook.awkward_goodwill)

test "every part counts, so no two poses share a subtitle" {
  situation = Situation {
    matter: each(Matter.all),
    cover: each(Cover.all),
    draft: each(
      none,
      :single(:she_first),
      :single(:turns),
      :single(:you_first),
      :bargain(Bargain { yours: :bowl, hers: :hallway }),
    ),
  }

  poses = all_poses_and_paws()
  expect Set.of(poses.map(pose => subtitle(pose, situation))).size == poses.size
}

test "an intention is qualified exactly when the signals are mixed" {
  pose = each(all_poses())
  promised = Conduct.all.count(conduct => {
    pose.gestures().any(gesture => gesture.promise == :conduct(conduct))
  })

  text = subtitle(pose, about(each(Matter.all)))
  expect Part.all.any(part => text.contains(phrasebook.hedge(part))) == (promised > 1)
}

test "a subtitle only explains a word that it has said" {
  situation = about(each(Matter.all), each(Cover.all))
  expect explains_only_what_it_said(subtitle(each(all_poses()), situation))
}

test "a hidden part is an aside, and doesn't qualify the intention" {
  situation = about(:hallway, :basket)
  expect subtitle(pose_of([:aside, :lashing]), situation)
    == in_hallway([:aside])
      + " (Off the record, behind the laundry basket: I am measuring the distance.)"
  expect subtitle(pose_of([:aside]), situation) == in_hallway([:aside])
}

test "a blink at a draft is subtitled as assent to its terms" {
  expect subtitle(pose_of([:blink]), about(:bowl, draft: :single(:she_first)))
    == "I hereby assent that you shall go first."
}

test "a proposal is subtitled with the terms that she can see" {
  expect in_hallway([:flat, :up]).contains("that my precedence be recognized")
  expect subtitle(pose_of([:flat, :up]), about(:hallway, :coat))
    .starts_with("I propose, as the Hallway Convention, that we take turns")
}

test "a proposal is subtitled with its own terms, and as an ultimatum only with a threat" {
  expect in_hallway([:aside, :up]).ends_with("that your precedence be recognized in perpetuity.")
  expect in_hallway([:up]).ends_with("that we take turns, like civilized predators.")
  expect in_hallway([:flat, :up]).ends_with(phrasebook.ultimatum)
}

test "an aside says where it's made, and what the hidden gesture promises" {
  (gesture, cover, aside) = each(
    (Gesture.aside, Cover.coat, "behind the coat: I am prepared to fold at once."),
    (Gesture.wrapped, Cover.basket, "behind the laundry basket: I am going nowhere."),
    (Gesture.blink, Cover.glare, "in the glare: I am, in fact, rather fond of you."),
  )
  expect subtitle(pose_of([gesture]), about(:bowl, cover))
    == "{phrasebook.no_comment} (Off the record, {aside})"
}
