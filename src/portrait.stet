// Draws the two cats facing each other, with whatever is hidden blotted out.
import ./pose { Gesture }
import ./sight { Cover, Sight }

pub fn standoff(yours: Sight, hers: Sight, cover: Cover) -> List<Text> {
  left = figure(yours, cover)
  right = figure(hers, cover).map(row => mirrored(row))
  List.filled_by(left.size, row => "    {left[row]}      {right[row]}".trim_end())
}

// A cat with its tail on the left.
fn figure(sight: Sight, cover: Cover) -> List<Text> {
  pose = sight.pose
  tail_rows = if cover.hides == :tail { ["###"; 3] } else { tail(pose.tail) }
  [
    tail_rows[0] + if cover.hides == :ears { "#######" } else { ears(pose.ears) },
    tail_rows[1] + if cover.hides == :eyes { "(#####)" } else { eyes(pose.eyes) },
    tail_rows[2] + if pose.tail == :wrapped { "(_===_)" } else { "(_m_m_)" },
  ]
}

table ears(gesture: Gesture?) -> Str {
  some(:aside)   => `<\___/>`
  some(:forward) => ` /|_/| `
  some(:flat)    => `=-___-=`
  _              => ` /\_/\ `
}

table eyes(gesture: Gesture?) -> Str {
  some(:away)     => "(o.o  )"
  some(:narrowed) => "( =.= )"
  some(:staring)  => "( O.O )"
  some(:blink)    => "( u.u )"
  _               => "( o.o )"
}

table tail(gesture: Gesture?) -> [Str; 3] {
  some(:low)     => ["   ", "   ", "___"]
  some(:wrapped) => ["   ", "   ", "  ("]
  some(:lashing) => ["(( ", " S ", `  \`]
  some(:up)      => [" | ", " | ", `  \`]
  _              => ["   ", "   ", " ~~"]
}

fn mirrored(row: Str) -> Text {
  var flipped = ""
  for character in reverse row.char_list() { flipped.push_char(mirror_image(character)) }
  flipped
}

table mirror_image(character: Char) -> Char {
  '('  => ')'
  ')'  => '('
  '<'  => '>'
  '>'  => '<'
  '/'  => '\\'
  '\\' => '/'
  else => character
}
