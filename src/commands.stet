// Reads one line of the player's input.
import ./hallway { Matter }
import ./pose { Conduct, Gesture, Part }

pub type Command =
  | set(Gesture)
  | relax(Part)
  | point(Matter)
  | relax_paw
  | relax_all
  | list_gestures(Part)
  | list_matters
  | show
  | act(Conduct)
  | look
  | status
  | help
  | quit

// Returns none for a line that isn't a command. Case and spacing don't matter.
pub fn parse(line: Str) -> Command? {
  lowered = line.lower_ascii()
  match lowered.words().list() {
    ["relax"] => :relax_all
    ["show"] => :show
    ["yield"] | ["after", "you"] => :act(:yield)
    ["hold"] => :act(:hold)
    ["push"] => :act(:push)
    ["look"] => :look
    ["status"] => :status
    ["help"] | ["?"] => :help
    ["quit"] => :quit
    ["slow", "blink"] => :set(:blink)
    ["relax", "paw"] | ["paw", "relaxed"] => :relax_paw
    ["paw"] => :list_matters
    ["paw", word] => if Matter.from_name(word) is some(matter) {
      :point(matter)
    } else {
      :list_matters
    }
    [word] => if Part.from_name(word) is some(part) {
      :list_gestures(part)
    } else {
      :set(try Gesture.from_name(word))
    }
    ["relax", name] | [name, "relaxed"] => :relax(try Part.from_name(name))
    [name, word] => {
      part = try Part.from_name(name)
      if Gesture.from_name(word) is some(gesture) and gesture.part == part {
        :set(gesture)
      } else {
        :list_gestures(part)
      }
    }
    else => none
  }
}

test "a gesture can be typed as it's printed, or by its last word" {
  gesture = each(Gesture.all)
  expect parse(gesture.label()) == :set(gesture)
  expect parse(gesture.name) == :set(gesture)
}

expect parse("  EARS \t Flat ") == :set(:flat)
expect parse("tail relaxed") == :relax(:tail)
expect parse("relax eyes") == :relax(:eyes)
expect parse("ears lashing") == :list_gestures(:ears)
expect parse("whiskers flat") is none
expect parse("ears flat please") is none
expect parse("After you") == :act(:yield)
expect Conduct.all.all(conduct => parse(conduct.name) == :act(conduct))
expect Matter.all.all(matter => parse("paw {matter.name}") == :point(matter))
expect parse("relax paw") == :relax_paw and parse("paw relaxed") == :relax_paw
expect parse("paw") == :list_matters and parse("paw flat") == :list_matters
