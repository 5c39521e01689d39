// One sitting at the game: it takes the player's lines, and returns the lines to print.
import ./commands { Command }
import ./layout
import ./pose { Gesture, Part, Pose }
import ./subtitles { Situation, subtitle }

pub type Session { pose: Pose = Pose {}, pub readonly has_quit: Bool = false }

pub fn Session.new() -> Session { Session {} }

pub fn Session.respond(edit self, line: Str) -> List<Text> {
  if line.is_blank() { return [] }
  command = commands.parse(line) else return ["No cat has ever done that."]
  @obey(command)
}

fn Session.obey(edit self, command: Command) -> List<Text> {
  match command {
    :set(gesture) => @pose.set(gesture)
    :relax(part) => @pose.relax(part)
    :relax_all => @pose = Pose {}
    :list_gestures(part) => return [gesture_list(part)]
    :quit => {
      @has_quit = true
      return ["The talks are adjourned for a nap."]
    }
  }

  ["You: {@pose.label()}"] + layout.caption(subtitle(@pose, Situation { matter: :hallway }))
}

fn gesture_list(part: Part) -> Text {
  names = Gesture.all.filter(gesture => gesture.part == part).map(gesture => gesture.name)
  "Try {part.name} with one of: {names.join(", ")}, relaxed."
}
