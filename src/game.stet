// The state of a game, and the two moves that change it: showing a pose, and acting. What's
// claimed of the moves is in checks/, which has a file for each rule.
part saved_game

import json { Json }
import ./checks/days { keeps_agenda }
import ./checks/signing { ends_bargain, terms_under }
import ./diplomacy { Position }
import ./hallway { Matter }
import ./memory { Memory }
import ./outcome { Cat, Outcome, Relations, outcome_of }
import ./pose { Conduct, Gesture, Pose }
import ./rival
import ./scene { Day, Past, Scene, Seed }
import ./sight { Sight }
import ./treaty { Bargain, Deal, Exchange, Terms, Treaty }

// Today's exchange of signals. She answers the latest pose, but holds the player to them all.
// It's saved, so read `has_every_part` in saved_game.stet before you add a field.
pub data Talks {
  latest: Sight = Sight(Pose {}, :nothing),
  seen: Set<Gesture> = Set(),
  draft: Deal? = none,  // what she assented to in her last reply
}

fn Talks.take_note(edit self, sight: Sight) {
  @latest = sight
  @seen.extend(sight.pose.gestures())
}

// What she can still see of the latest pose.
pub fn Talks.standing_pose(self) -> Pose { @latest.pose.once_shown() }

// How many times each cat has gone first.
// It's saved, so read `has_every_part` in saved_game.stet before you add a field.
pub data Score { you: Size = 0, her: Size = 0 }

// It's saved, so read `has_every_part` in saved_game.stet before you add a field.
pub type Game {
  pub readonly seed: Seed,
  pub readonly day: Day = 1,
  pub readonly today: Scene = scene.first,
  pub readonly talks: Talks = Talks {},
  pub readonly memory: Memory = Memory(),
  pub readonly relations: Relations = Relations {},
  pub readonly treaties: Map<Matter, Treaty> = Map(),
  pub readonly bargain: Bargain? = none,  // With three matters, there's only room for one.
  pub readonly score: Score = Score {},
}
  // Both halves of a bargain are among the treaties, each as that cat's precedence.
  claim if @bargain is some(bargain) {
    @treaties.get(bargain.yours)?.terms == :you_first
      and @treaties.get(bargain.hers)?.terms == :she_first
  }

pub fn Game.new(seed: Seed) -> Game { Game { seed } }

pub fn Game.matter(self) -> Matter { @today.errand.matter }

pub fn Game.terms_on(self, matter: Matter) -> Terms? { @treaties.get(matter)?.terms }

// The matter that this one is traded for, if it's half of a bargain.
pub fn Game.traded_for(self, matter: Matter) -> Matter? { (try @bargain).traded_for(matter) }

// Who goes first today by treaty.
pub fn Game.entitled(self) -> Cat? {
  claim match @treaties.get(@today.errand.matter) {
    none => result is none
    some(treaty) => result == treaty.entitled
  }

  @treaties.get(@matter())?.entitled
}

fn Game.unsettled(self) -> List<Matter> {
  claim every matter: Matter { result.has(matter) == not @treaties.has(matter) }

  Matter.all.filter(matter => not @treaties.has(matter))
}

pub fn Game.is_at_peace(self) -> Bool {
  claim result == (@treaties.has(:hallway) and @treaties.has(:radiator) and @treaties.has(:bowl))

  @unsettled().is_empty()
}

pub fn Game.position(self) -> Position {
  Position {
    today: @today,
    relations: @relations,
    blink_trust: @memory.trust(:blink),
    word: @memory.word(),
    in_force: [@terms_on(:hallway), @terms_on(:radiator), @terms_on(:bowl)],
  }
}

// What she will do if the player acts now.
pub fn Game.her_plan(self) -> Conduct {
  // Where no treaty decides it, it's her best answer to the latest pose, by all that she remembers.
  // But she holds rather than push after she has blinked.
  claim if @entitled() is none {
    if @talks.draft is not none
        and rival.is_best(:push, @today.mood, @today.errand, @memory, @talks.latest) {
      result == :hold
    } else {
      rival.is_best(result, @today.mood, @today.errand, @memory, @talks.latest)
    }
  }

  match @entitled() {
    some(:you) => :yield
    some(:her) => :hold
    none => {
      plan = rival.plan(@today.mood, @today.errand, @memory, @talks.latest)

      // She blinked at the draft, and her blink promises peace as the player's does.
      if plan is :push and @talks.draft is not none { :hold } else { plan }
    }
  }
}

// Shows her a pose, and gets her reply. If both assent, the treaty is signed and a new day begins.
pub fn Game.show(edit self, pose: Pose) -> Exchange {
  // The paw has had its say once she has replied, so it isn't kept.
  @talks.take_note(Sight(Pose { ..pose, paw: none }, @today.cover))
  yours = Sight(pose, @today.cover)
  draft = @talks.draft.take()
  reply = @position().answer(yours, draft) else rival.posture(@her_plan(), @today.mood)
  exchange = Exchange { matter: @matter(), draft, yours, hers: Sight(reply, @today.cover) }
  @talks.draft = exchange.her_assent()
  if exchange.agreement() is some(deal) {
    was_at_peace = @is_at_peace()
    @sign(deal)
    if @is_at_peace() and not was_at_peace { @memory.grant_amnesty() }
    @end_day(:signing)
  }

  exchange
}

fn Game.sign(edit self, deal: Deal) {
  // Step: These sum up the body, for checks/signing.stet and checks/bargains.stet.
  spec before = old self
  spec today = before.matter()
  claim identical(self, Game { ..before, treaties: @treaties, bargain: @bargain })
  claim match deal {
    :bargain(bargain) => @bargain == bargain
    :single(_) => @bargain == if ends_bargain(before, deal) { none } else { before.bargain }
  }

  claim every matter: Matter {
    if terms_under(deal, today, matter) is some(terms) {
      @treaties.get(matter) == Treaty(terms)
    } else if ends_bargain(before, deal) and before.traded_for(matter) is not none {
      not @treaties.has(matter)
    } else {
      @treaties.get(matter) == before.treaties.get(matter)
    }
  }

  match deal {
    :single(terms) => {
      @end_treaty(@matter())
      @treaties[@matter()] = Treaty(terms)
    }
    :bargain(bargain) => {
      @end_treaty(bargain.yours)
      @end_treaty(bargain.hers)
      @treaties[bargain.yours] = Treaty(:you_first)
      @treaties[bargain.hers] = Treaty(:she_first)
      @bargain = bargain
    }
  }
}

// Ends any treaty on this matter. A bargain is one treaty, so its other half goes too.
fn Game.end_treaty(edit self, matter: Matter) {
  // Step: These sum up the body, for `sign` and checks/treaties.stet.
  spec before = old self
  spec other_half = before.traded_for(matter)
  claim identical(self, Game { ..before, treaties: @treaties, bargain: @bargain })
  claim @bargain == if other_half is none { before.bargain } else { none }
  claim every subject: Matter {
    is_ended = subject == matter or other_half == subject
    @treaties.get(subject) == if is_ended { none } else { before.treaties.get(subject) }
  }

  if @traded_for(matter) is some(other) {
    @bargain = none
    _ = @treaties.swap_remove(other)
  }

  _ = @treaties.swap_remove(matter)
}

// Both cats act at once. She judges the day's signals by what the player did, and a new day begins.
pub fn Game.act(edit self, conduct: Conduct) -> Outcome {
  outcome: Outcome = match (@entitled(), conduct) {
    (some(:her), :yield) => :you_kept_treaty
    (some(:her), _) => :breach
    (some(:you), :hold) => :she_kept_treaty
    _ => outcome_of(conduct, @her_plan())
  }

  // On her day under a treaty, the blink that sealed it is put to the test.
  if @entitled() == :her { @talks.seen.add(:blink) }
  @memory.judge(@talks.seen, conduct, is_breach: outcome is :breach)
  if outcome is :breach {
    @end_treaty(@matter())
  } else if edit @treaties.get(@matter()) is some(treaty) {
    treaty.pass_turn()
  }

  @end_day(outcome)
  outcome
}

fn Game.end_day(edit self, outcome: Outcome) {
  // Step: This is for checks/days.stet.
  claim @day == old @day + 1 and keeps_agenda(self)

  @relations = @relations.after(outcome)
  if outcome.first == :you { @score.you += 1 }
  if outcome.first == :her { @score.her += 1 }
  @day += 1
  past = Past { unsettled: @unsettled(), cover: @today.cover, has_grudge: outcome.leaves_grudge }
  @today = scene.draw(@seed, @day, past)
  @talks = Talks {}
}
