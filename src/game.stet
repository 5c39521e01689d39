// The state of a game, and the two moves that change it: showing a pose, and acting.
import json { Json }
import ./diplomacy { Position }
import ./hallway { Matter }
import ./memory { Memory, is_false }
import ./outcome { Cat, Outcome, Relations, max_level, outcome_of }
import ./pose { Conduct, Gesture, Part, Pose }
import ./rival
import ./scene { Day, Past, Scene, Seed }
import ./sight { Sight }
import ./treaty { Bargain, Deal, Exchange, Terms, Treaty }

// Today's exchange of signals. She answers the latest pose, but holds the player to them all.
pub data Talks {
  latest: Sight = Sight(Pose {}, :nothing),
  seen: Set<Gesture> = Set(),
  draft: Deal? = none,  // what she assented to in her last reply
}

pub Talks is Json {
  version = 2
  fn upgrade(take old: TalksV1) -> Talks {
    Talks { latest: old.latest, seen: old.seen, draft: old.draft.map(terms => Deal.single(terms)) }
  }
}

// Talks as they were saved before there were bargains.
data TalksV1 {
  latest: Sight = Sight(Pose {}, :nothing),
  seen: Set<Gesture> = Set(),
  draft: Terms? = none,
}

pub TalksV1 is Json

// What she can still see of the latest pose.
pub fn Talks.standing_pose(self) -> Pose { @latest.pose.once_shown() }

// How many times each cat has gone first.
pub data Score { you: Size = 0, her: Size = 0 }

pub type Game {
  pub readonly seed: Seed,
  pub readonly day: Day = 1,
  pub readonly today: Scene = scene.first,
  pub readonly talks: Talks = Talks {},
  pub readonly memory: Memory = Memory(),
  pub readonly relations: Relations = Relations {},
  pub readonly treaties: Map<Matter, Treaty> = Map(),
  pub readonly bargain: Bargain? = none,  // With three matters, there's only room for one.
  pub readonly score: Score = Score {},
}
  // Both halves of a bargain are among the treaties, each as that cat's precedence.
  claim if @bargain is some(bargain) {
    @treaties.get(bargain.yours)?.terms == :you_first
      and @treaties.get(bargain.hers)?.terms == :she_first
  }

pub Game is Json { is_saved = true }

pub fn Game.new(seed: Seed) -> Game { Game { seed } }

// No game gets this far, and her arithmetic has room for a thousand times as many days.
const implausible_day = 1_000_000_000

// Whether a game that was read from a file could have been played. Each count rises by at most one
// a day.
pub fn Game.has_plausible_counts(self) -> Bool {
  @day < implausible_day and @score.you + @score.her < @day and Gesture.all.all(gesture => {
    record = @memory.record(gesture)
    record.kept + record.bluff_count() < @day
  })
}

pub fn Game.matter(self) -> Matter { @today.errand.matter }

pub fn Game.terms_on(self, matter: Matter) -> Terms? { @treaties.get(matter)?.terms }

// The matter that this one is traded for, if it's half of a bargain.
pub fn Game.traded_for(self, matter: Matter) -> Matter? { (try @bargain).traded_for(matter) }

// Who goes first today by treaty.
pub fn Game.entitled(self) -> Cat? {
  claim match @treaties.get(@today.errand.matter) {
    none => result is none
    some(treaty) => result == treaty.entitled
  }

  @treaties.get(@matter())?.entitled
}

fn Game.unsettled(self) -> List<Matter> {
  claim every matter: Matter { result.has(matter) == not @treaties.has(matter) }

  Matter.all.filter(matter => not @treaties.has(matter))
}

pub fn Game.is_at_peace(self) -> Bool {
  claim result == (@treaties.has(:hallway) and @treaties.has(:radiator) and @treaties.has(:bowl))

  @unsettled().is_empty()
}

pub fn Game.position(self) -> Position {
  Position {
    today: @today,
    relations: @relations,
    blink_trust: @memory.trust(:blink),
    word: @memory.word(),
    in_force: [@terms_on(:hallway), @terms_on(:radiator), @terms_on(:bowl)],
  }
}

// What she will do if the player acts now.
pub fn Game.her_plan(self) -> Conduct {
  // Where no treaty decides it, it's her best answer to the latest pose, by all that she remembers.
  // But she holds rather than push after she has blinked.
  claim if @entitled() is none {
    if @talks.draft is not none
        and rival.is_best(:push, @today.mood, @today.errand, @memory, @talks.latest) {
      result == :hold
    } else {
      rival.is_best(result, @today.mood, @today.errand, @memory, @talks.latest)
    }
  }

  match @entitled() {
    some(:you) => :yield
    some(:her) => :hold
    none => {
      plan = rival.plan(@today.mood, @today.errand, @memory, @talks.latest)

      // She blinked at the draft, and her blink promises peace as the player's does.
      if plan is :push and @talks.draft is not none { :hold } else { plan }
    }
  }
}

// Whether today's matter is the one that's due. They come up in rotation, but on even days a
// settled one makes room for an unsettled one.
pub spec fn Game.keeps_agenda(self) -> Bool {
  due: Matter = match @day % 3 {
    1 => :hallway
    2 => :radiator
    else => :bowl
  }

  if @day % 2 == 0 and @treaties.has(due) and any matter: Matter { not @treaties.has(matter) } {
    not @treaties.has(@matter())
  } else {
    @matter() == due
  }
}

// What the player's pose visibly assents to, written out apart from the code that reads it.
spec fn visible_assent(pose: Pose, hidden: Part?, today: Matter, draft: Deal?) -> Deal? {
  if hidden == :eyes or pose.eyes != :blink { return none }
  if hidden == :tail or pose.tail != :up { return draft }
  asks_for_turns = hidden == :ears or (pose.ears != :flat and pose.ears != :aside)
  if not asks_for_turns and pose.paw is some(other) and other != today {
    if pose.ears == :flat { return :bargain(Bargain { yours: today, hers: other }) }
    return :bargain(Bargain { yours: other, hers: today })
  }

  if draft is some(:bargain(_)) { return none }
  if asks_for_turns { return :single(:turns) }
  :single(if pose.ears == :flat { :you_first } else { :she_first })
}

// The terms that a deal gives a matter, or none if it leaves that matter out.
spec fn terms_under(deal: Deal?, today: Matter, matter: Matter) -> Terms? {
  match deal {
    some(:single(terms)) if matter == today => terms
    some(:bargain(bargain)) if matter == bargain.yours => :you_first
    some(:bargain(bargain)) if matter == bargain.hers => :she_first
    else => none
  }
}

// Shows her a pose, and gets her reply. If both assent, the treaty is signed and a new day begins.
pub fn Game.show(edit self, pose: Pose) -> Exchange {
  spec before = old self
  spec hidden = before.today.cover.hides

  // She takes note of exactly the gestures that she can see.
  claim if @day == before.day {
    every gesture: Gesture {
      @talks.seen.has(gesture)
        == (before.talks.seen.has(gesture)
          or (pose.at(gesture.part) == gesture and hidden != gesture.part))
    }
  }

  // She answers the latest pose. The paw has had its say once she has replied, so it isn't kept.
  claim if @day == before.day {
    @talks.latest == Sight(Pose { ..pose, paw: none }, before.today.cover)
  }

  // A treaty is made exactly when the player assents to a deal that she accepts. It has those
  // terms, and under a treaty of turns, hers comes first. If it takes a matter from a bargain, the
  // rest of that bargain ends. No other treaty is touched.
  spec asked = visible_assent(pose, hidden, before.matter(), before.talks.draft)
  spec is_agreed = asked is some(deal) and before.position().objection(deal) is none
  spec signed = if is_agreed { asked } else { none }
  spec ends_bargain = before.bargain is some(bargain)
    and (terms_under(signed, before.matter(), bargain.yours) is not none
      or terms_under(signed, before.matter(), bargain.hers) is not none)
  claim result.agreement() == signed
  claim every matter: Matter {
    if terms_under(signed, before.matter(), matter) is some(terms) {
      @terms_on(matter) == terms
        and @treaties.get(matter)?.entitled == (if terms == :you_first { :you } else { :her })
    } else if ends_bargain and (before.bargain?.yours == matter or before.bargain?.hers == matter) {
      not @treaties.has(matter)
    } else {
      @treaties.get(matter) == before.treaties.get(matter)
    }
  }

  claim match signed {
    some(:bargain(bargain)) => @bargain == bargain
    else => @bargain == if ends_bargain { none } else { before.bargain }
  }

  // Whatever is signed is new for each matter that it covers.
  claim every matter: Matter {
    if terms_under(signed, before.matter(), matter) is some(terms) {
      before.terms_on(matter) != terms
    }
  }

  // However a bargain comes to an end, neither cat is left with its half.
  claim if before.bargain is some(ended) and @bargain != ended {
    @terms_on(ended.yours) != :you_first and @terms_on(ended.hers) != :she_first
  }

  // A bargain begins only if both cats assent to just that one. It gives each something new, and
  // the player's word was good.
  claim if @bargain is some(begun) and before.bargain != begun {
    asked == :bargain(begun)
      and result.her_assent() == :bargain(begun)
      and before.terms_on(begun.yours) != :you_first
      and before.terms_on(begun.hers) != :she_first
      and before.memory.has_good_word()
  }

  // A blink at a bargain signs that bargain or nothing.
  claim if asked is some(:bargain(meant)) {
    @bargain == meant or (@treaties == before.treaties and @bargain == before.bargain)
  }

  // While a bargain is on the table, no showing signs a single treaty.
  claim if before.talks.draft is some(:bargain(_)) {
    if result.agreement() is some(deal) {
      deal is :bargain(begun) and @bargain == begun
    } else {
      @treaties == before.treaties and @bargain == before.bargain
    }
  }

  // A bargain is only put on the table by the player's proposal.
  claim if @talks.draft is some(:bargain(_)) {
    @talks.draft == visible_assent(Pose { ..pose, eyes: :blink }, hidden, before.matter(), none)
  }

  // A signing ends the day, and costs 3 goodwill.
  claim @score == before.score and @relations.respect == before.relations.respect
  claim if is_agreed {
    @day == before.day + 1
      and @relations.goodwill == max(before.relations.goodwill - 3, 0)
      and @talks.seen.is_empty()
      and @talks.draft is none
      and @keeps_agenda()
      and (before.today.cover == :nothing or @today.cover == :nothing)
  } else {
    @day == before.day and @today == before.today and @relations == before.relations
  }

  // She judges no gesture yet. Her ledger changes only by the amnesty of a signing that brings
  // peace.
  claim if is_agreed and @is_at_peace() and not before.is_at_peace() {
    every gesture: Gesture {
      @memory.record(gesture).is_pardon_of(before.memory.record(gesture))
    }
  } else {
    identical(@memory, before.memory)
  }

  // Making peace never costs the player any trust.
  claim every gesture: Gesture {
    not @memory.trust(gesture).is_below(before.memory.trust(gesture))
  }

  // Whatever her reasons, no treaty comes about unless each cat has seen the other blink, and hers
  // wasn't at a counteroffer.
  claim if @treaties != before.treaties or @bargain != before.bargain {
    hidden != :eyes
      and pose.eyes == :blink
      and result.hers.pose.eyes == :blink
      and result.hers.pose.tail != :up
  }

  // A draft is only left on the table by her blink, and it has the terms that she signaled.
  claim if @talks.draft is not none {
    result.hers.pose.eyes == :blink and @talks.draft == result.her_assent()
  }

  // She signs only if she trusts the blink more than the 4 in 6 that it starts at.
  spec trust = before.memory.trust(:blink)
  claim if result.agreement() is not none { 6 * trust.chances > 4 * trust.out_of }

  // She only blinks at terms that she will sign, and only in answer to a blink or a proposal. So an
  // old draft lapses.
  spec is_opened =
    (hidden != :eyes and pose.eyes == :blink) or (hidden != :tail and pose.tail == :up)
  claim if @talks.draft is some(deal) { is_opened and @position().objection(deal) is none }

  // She never reopens a treaty, or offers the player precedence or a bargain.
  claim if result.hers.pose.tail == :up {
    before.terms_on(before.matter()) is none
      and result.her_assent() is some(:single(:turns | :she_first))
  }

  // In plain view, she meets a blink or a proposal with a draft whenever she would sign her own.
  claim if not is_agreed and is_opened and hidden is none and @terms_on(@matter()) is none {
    if @position().objection(:single(:turns)) is none
        or @position().objection(:single(:she_first)) is none {
      @talks.draft is not none
    }
  }

  // Unless she is blinking, she strikes the posture that suits her plan and her mood.
  claim if result.her_assent() is none {
    result.hers == Sight(rival.posture(@her_plan(), before.today.mood), before.today.cover)
  }

  // Unless it's hidden or she is blinking, her tail always says something. It never lies.
  claim hidden == :tail or result.hers.pose.eyes == :blink or result.hers.pose.tail is not none
  claim if @day == before.day and result.hers.pose.tail is some(tail) {
    not is_false(tail, @her_plan(), false)
  }

  @answer(Sight(pose, @today.cover))
}

fn Game.answer(edit self, yours: Sight) -> Exchange {
  @talks.latest = Sight(Pose { ..yours.pose, paw: none }, @today.cover)
  @talks.seen.extend(yours.pose.gestures())
  draft = @talks.draft.take()
  reply = @position().answer(yours, draft) else rival.posture(@her_plan(), @today.mood)
  exchange = Exchange { matter: @matter(), draft, yours, hers: Sight(reply, @today.cover) }
  @talks.draft = exchange.her_assent()
  if exchange.agreement() is some(deal) {
    was_at_peace = @is_at_peace()
    @sign(deal)
    if @is_at_peace() and not was_at_peace { @memory.grant_amnesty() }
    @end_day(:signing)
  }

  exchange
}

fn Game.sign(edit self, deal: Deal) {
  spec before = old self
  spec today = before.matter()
  spec ends_bargain = before.bargain is some(standing)
    and (terms_under(deal, today, standing.yours) is not none
      or terms_under(deal, today, standing.hers) is not none)
  claim identical(self, Game { ..before, treaties: @treaties, bargain: @bargain })
  claim match deal {
    :bargain(bargain) => @bargain == bargain
    :single(_) => @bargain == if ends_bargain { none } else { before.bargain }
  }

  claim every matter: Matter {
    if terms_under(deal, today, matter) is some(terms) {
      @treaties.get(matter) == Treaty(terms)
    } else if ends_bargain and before.traded_for(matter) is not none {
      not @treaties.has(matter)
    } else {
      @treaties.get(matter) == before.treaties.get(matter)
    }
  }

  match deal {
    :single(terms) => {
      @end_treaty(@matter())
      @treaties[@matter()] = Treaty(terms)
    }
    :bargain(bargain) => {
      @end_treaty(bargain.yours)
      @end_treaty(bargain.hers)
      @treaties[bargain.yours] = Treaty(:you_first)
      @treaties[bargain.hers] = Treaty(:she_first)
      @bargain = bargain
    }
  }
}

// Ends any treaty on this matter. A bargain is one treaty, so its other half goes too.
fn Game.end_treaty(edit self, matter: Matter) {
  spec before = old self
  spec other_half = before.traded_for(matter)
  claim identical(self, Game { ..before, treaties: @treaties, bargain: @bargain })
  claim @bargain == if other_half is none { before.bargain } else { none }
  claim every subject: Matter {
    is_ended = subject == matter or other_half == subject
    @treaties.get(subject) == if is_ended { none } else { before.treaties.get(subject) }
  }

  if @traded_for(matter) is some(other) {
    @bargain = none
    _ = @treaties.swap_remove(other)
  }

  _ = @treaties.swap_remove(matter)
}

// Whether a meeting can end this way if she does this. It's written out apart from `outcome_of`.
spec fn can_follow(outcome: Outcome, hers: Conduct) -> Bool {
  match outcome {
    :courtesies | :she_gave_way | :you_swept_by | :she_kept_treaty => hers == :yield
    :vigil | :you_shoved | :you_kept_treaty | :breach => hers == :hold
    :she_shoved | :scuffle => hers == :push
    :you_gave_way => hers != :yield
    :signing => false
  }
}

// Both cats act at once. She judges the day's signals by what the player did, and a new day begins.
pub fn Game.act(edit self, conduct: Conduct) -> Outcome {
  spec before = old self
  spec is_breach = before.entitled() == :her and conduct != :yield

  // She trusts a signal less if it proved false, and only then.
  claim every gesture: Gesture {
    @memory.trust(gesture).is_below(before.memory.trust(gesture))
      == ((before.talks.seen.has(gesture) and is_false(gesture, conduct, is_breach))
        or (gesture == :blink and is_breach))
  }

  // She judges what she saw today, once each, and on her turn the blink that sealed the treaty.
  claim every gesture: Gesture {
    was = before.memory.record(gesture)
    if before.talks.seen.has(gesture) or (gesture == :blink and before.entitled() == :her) {
      @memory.record(gesture).follows(was, conduct, is_false(gesture, conduct, is_breach))
    } else {
      @memory.record(gesture) == was
    }
  }

  // Acting makes no treaty, and ends one only if the player takes her turn. If that's a bargain,
  // all of it ends.
  spec breaks_bargain = is_breach and before.bargain?.hers == before.matter()
  claim @bargain == if breaks_bargain { none } else { before.bargain }
  claim every matter: Matter {
    is_void = (is_breach and matter == before.matter())
      or (breaks_bargain and before.bargain?.yours == matter)
    @terms_on(matter) == if is_void { none } else { before.terms_on(matter) }
  }

  // A treaty of turns passes to the other cat each time that its matter comes up, and only then.
  claim every matter: Matter {
    if @treaties.get(matter) is some(now) and before.treaties.get(matter) is some(was) {
      (now.entitled != was.entitled) == (was.terms == :turns and matter == before.matter())
    }
  }

  // On her day, she goes first if the player yields, and anything else is a breach.
  claim (result == :breach) == is_breach
  claim if before.entitled() == :her and not is_breach { result.first == :her }

  // A breach is never free. It costs goodwill if there's any left, and wins no respect.
  claim if is_breach {
    (@relations.goodwill < before.relations.goodwill or @relations.goodwill == 0)
      and @relations.respect <= before.relations.respect
  }

  // She is prickly on the day after a scuffle or a breach.
  claim if is_breach or (conduct == :push and before.her_plan() == :push) {
    @today.mood == :prickly
  }

  // As the help says, yielding wins goodwill, pushing costs it, and getting by her wins respect.
  // Holding costs no goodwill unless it's a breach.
  claim if conduct == :hold and not is_breach { @relations.goodwill >= before.relations.goodwill }
  claim if conduct == :yield {
    @relations.goodwill > before.relations.goodwill or @relations.goodwill == max_level
  }

  claim if conduct == :push {
    @relations.goodwill < before.relations.goodwill or @relations.goodwill == 0
  }

  claim if before.entitled() is none and result.first == :you {
    @relations.respect > before.relations.respect or @relations.respect == max_level
  }

  // Keeping a treaty on her turn wins 1 respect, if it's below 4. On the player's turn, only a push
  // changes respect, and that wins some.
  spec respect = before.relations.respect
  claim if before.entitled() == :her and not is_breach {
    @relations.respect == if respect < 4 { respect + 1 } else { respect }
  }

  claim if before.entitled() == :you {
    @relations.respect == if conduct == :push { min(respect + 2, max_level) } else { respect }
  }

  // A new day begins, and cover never comes on two days in a row.
  claim @day == before.day + 1 and @keeps_agenda()
  claim before.today.cover == :nothing or @today.cover == :nothing

  claim @score.you == before.score.you + if result.first == :you { 1 } else { 0 }
  claim @score.her == before.score.her + if result.first == :her { 1 } else { 0 }

  // On the player's day, she never goes first, and lets the player through.
  claim if before.entitled() == :you {
    result.first == if conduct == :yield { none } else { :you }
  }

  // Where no treaty decides it, she does what she planned.
  claim if before.entitled() is none { result == outcome_of(conduct, before.her_plan()) }

  // Treaty or no treaty, the day ends as her plan, and so her tail, said that it would.
  claim can_follow(result, before.her_plan())

  // Nothing is held against the player tomorrow.
  claim @talks.seen.is_empty() and @talks.draft is none

  outcome: Outcome = match (@entitled(), conduct) {
    (some(:her), :yield) => :you_kept_treaty
    (some(:her), _) => :breach
    (some(:you), :hold) => :she_kept_treaty
    _ => outcome_of(conduct, @her_plan())
  }

  // On her day under a treaty, the blink that sealed it is put to the test.
  if @entitled() == :her { @talks.seen.add(:blink) }
  @memory.judge(@talks.seen, conduct, is_breach: outcome is :breach)
  if outcome is :breach {
    @end_treaty(@matter())
  } else if edit @treaties.get(@matter()) is some(treaty) {
    treaty.pass_turn()
  }

  @end_day(outcome)
  outcome
}

fn Game.end_day(edit self, outcome: Outcome) {
  claim @day == old @day + 1 and @keeps_agenda()

  @relations = @relations.after(outcome)
  if outcome.first == :you { @score.you += 1 }
  if outcome.first == :her { @score.her += 1 }
  @day += 1
  past = Past { unsettled: @unsettled(), cover: @today.cover, has_grudge: outcome.leaves_grudge }
  @today = scene.draw(@seed, @day, past)
  @talks = Talks {}
}
