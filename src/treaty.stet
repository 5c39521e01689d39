// How treaties are proposed and assented to. A raised tail proposes, the ears give the terms, and a
// slow blink assents. The paw brings in a second matter. All of it is read from what the other side
// can see.
import json { Json }
import ./hallway { Matter }
import ./outcome { Cat }
import ./pose { Gesture, Pose }
import ./sight { Sight }

pub type Terms = she_first | turns | you_first

// `entitled` is who goes first the next time that the matter comes up.
pub type Treaty { pub readonly terms: Terms, pub readonly entitled: Cat }
  claim if @terms is :you_first { @entitled is :you }
  claim if @terms is :she_first { @entitled is :her }

pub Treaty is Json

// When the cats take turns, hers is the first: after you.
pub fn Treaty.new(terms: Terms) -> Treaty {
  Treaty { terms, entitled: if terms is :you_first { :you } else { :her } }
}

pub fn Treaty.pass_turn(edit self) {
  if @terms is :turns {
    @entitled = if @entitled is :you { :her } else { :you }
  }
}

// One treaty on two matters. The player goes first in one, and she does in the other.
pub data Bargain { yours: Matter, hers: Matter } where yours != hers

pub const bargain_name = "Grand Bargain"

// The matter that this one is traded for, or none if the bargain leaves it out.
pub fn Bargain.traded_for(self, matter: Matter) -> Matter? {
  if matter == @yours { @hers } else if matter == @hers { @yours } else { none }
}

// What the cats can sign: a treaty on today's matter alone, or a bargain.
pub type Deal = single(Terms) | bargain(Bargain)

pub fn Deal.title(self, today: Matter) -> Text {
  if self is :bargain(_) { "the {bargain_name}" } else { today.treaty }
}

// The ears give the terms on today's matter. If that's one cat's precedence, a paw at another
// matter gives that one to the other cat.
pub fn proposal(sight: Sight, by: Cat, today: Matter) -> Deal? {
  match (try proposed_terms(sight, by), sight.pose.paw) {
    (:you_first, some(other)) if other != today => :bargain(Bargain { yours: today, hers: other })
    (:she_first, some(other)) if other != today => :bargain(Bargain { yours: other, hers: today })
    (terms, _) => :single(terms)
  }
}

pub fn proposed_terms(sight: Sight, by: Cat) -> Terms? {
  if sight.pose.tail == :up { terms_of(sight.pose.ears, by) } else { none }
}

table terms_of(ears: Gesture?, by: Cat) -> Terms {
  some(:flat)  | :you => :you_first
  some(:flat)  | :her => :she_first
  some(:aside) | :you => :she_first
  some(:aside) | :her => :you_first
  _            | _    => :turns
}

// The pose in which she proposes these terms, and assents to them in advance.
pub table her_offer(terms: Terms) -> Pose {
  :she_first => Pose { ears: :flat, tail: :up, eyes: :blink }
  :turns     => Pose { ears: :forward, tail: :up, eyes: :blink }
  :you_first => Pose { ears: :aside, tail: :up, eyes: :blink }
}

// What a cat assents to: its own proposal if it's making one, and otherwise what's on the table.
pub fn assent(sight: Sight, by: Cat, today: Matter, on_table: Deal?) -> Deal? {
  if sight.pose.eyes != :blink { return none }
  proposed = proposal(sight, by, today) else return on_table

  // The paw lapses after a showing and the ears don't, so a player who raises the tail again at a
  // bargain may be proposing half of it by mistake.
  if by is :you and on_table is some(:bargain(_)) and proposed is :single(_) { return none }
  proposed
}

// One pose from the player and her reply, given the draft that was on the table before them.
pub data Exchange { matter: Matter, draft: Deal?, yours: Sight, hers: Sight }

pub fn Exchange.your_assent(self) -> Deal? { assent(@yours, :you, @matter, @draft) }

pub fn Exchange.her_assent(self) -> Deal? {
  assent(@hers, :her, @matter, proposal(@yours, :you, @matter) else @draft)
}

pub fn Exchange.agreement(self) -> Deal? {
  if @your_assent() == @her_assent() { @your_assent() } else { none }
}
