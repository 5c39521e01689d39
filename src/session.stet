// One sitting at the game: it takes the player's lines, and returns the lines to print.
import ./commands { Command }
import ./game { Game }
import ./guide
import ./narration
import ./outcome { Outcome }
import ./pose { Conduct, Part, Pose }
import ./sight { Sight }

// The pose is only a rehearsal until it's shown, so it isn't part of the game.
pub type Session { pub readonly game: Game, pose: Pose, pub readonly has_quit: Bool = false }

pub fn Session.new(take game: Game) -> Session {
  Session { pose: game.talks.standing_pose(), game }
}

pub fn Session.welcome(self) -> List<Text> {
  lines = guide.introduction() + narration.morning(@game)
  if @game.talks.seen.is_empty() { return lines }
  lines + narration.your_pose(@game, @pose) + narration.talks_so_far(@game)
}

pub fn Session.respond(edit self, line: Str) -> List<Text> {
  if line.is_blank() { return [] }
  command = commands.parse(line) else return ["No cat has ever done that. Try `help`."]
  @obey(command)
}

// The game after one move, for the claims below.
fn after_showing(take game: Game, pose: Pose) -> Game {
  _ = game.show(pose)
  game
}

fn after_acting(take game: Game, conduct: Conduct) -> Game {
  _ = game.act(conduct)
  game
}

fn Session.obey(edit self, command: Command) -> List<Text> {
  // A change of pose is the one that was asked for, and asking a question changes no part.
  claim every part: Part {
    was = (old @pose).at(part)
    match command {
      :set(gesture) => @pose.at(part) == if part == gesture.part { gesture } else { was }
      :relax(relaxed) => @pose.at(part) == if part == relaxed { none } else { was }
      :relax_all => @pose.at(part) is none
      :show | :act(_) => true
      else => @pose.at(part) == was
    }
  }

  // The paw points where it was asked to, until it's relaxed or the player moves.
  claim match command {
    :point(matter) => @pose.paw == matter
    :relax_paw | :relax_all | :show | :act(_) => @pose.paw is none
    else => @pose.paw == (old @pose).paw
  }

  // A change of pose is answered with the new pose's subtitle.
  claim if command is :set(_) | :relax(_) | :point(_) | :relax_paw | :relax_all {
    result == narration.your_pose(@game, @pose)
  }

  // Only a move changes the game, and it's the move that was asked for. So a pose counts only once
  // it's shown.
  claim match command {
    :show => identical(@game, after_showing(old @game, old @pose))
    :act(conduct) => identical(@game, after_acting(old @game, conduct))
    else => identical(@game, old @game)
  }

  // Each day begins with a relaxed pose.
  claim if @game.day != (old @game).day { @pose == Pose {} }

  // A blink or a raised tail lasts for one showing, and any other gesture stays.
  claim if command is :show and @game.day == (old @game).day {
    every part: Part {
      was = (old @pose).at(part)
      @pose.at(part) == if was == :blink or was == :up { none } else { was }
    }
  }

  match command {
    :set(gesture) => @pose.set(gesture)
    :relax(part) => @pose.relax(part)
    :point(matter) => @pose.paw = matter
    :relax_paw => @pose.paw = none
    :relax_all => @pose = Pose {}
    :list_gestures(part) => return guide.gestures_of(part)
    :list_matters => return guide.matters()
    :show => return @show()
    :act(conduct) => return @act(conduct)
    :look => return narration.morning(@game) + narration.your_pose(@game, @pose)
    :status => return guide.status(@game)
    :help => return guide.help()
    :quit => {
      @has_quit = true
      return ["The talks are adjourned for a nap."]
    }
  }

  narration.your_pose(@game, @pose)
}

fn Session.show(edit self) -> List<Text> {
  before = @game
  exchange = @game.show(@pose)
  lines = narration.her_reply(before, exchange)
  if exchange.agreement() is not none { return lines + @close_day(before, :signing) }
  @pose = @pose.once_shown()
  lines
}

fn Session.act(edit self, conduct: Conduct) -> List<Text> {
  var lines = List<Text>()
  if @has_unshown_change() { lines.push("(You didn't show her that last pose.)") }
  before = @game
  outcome = @game.act(conduct)
  lines + @close_day(before, outcome)
}

fn Session.close_day(edit self, before: Game, outcome: Outcome) -> List<Text> {
  @pose = Pose {}
  narration.evening(before, @game, outcome) + narration.morning(@game)
}

fn Session.has_unshown_change(self) -> Bool {
  Sight(@pose, @game.today.cover).pose != @game.talks.standing_pose()
}
