import server/scenarios { run_command, write_file }
import ../helpers { Setup, page, play, pose_of }
import ../main { transcript, with_program }
import ../memory { Memory }
import ../sight { Cover }

test "a hidden gesture neither sways her nor counts as a bluff" {
  var game = Setup { mood: :brisk, cover: :basket, ledger: [] }.game()
  expect game.show(pose_of([:lashing])).hers.pose == pose_of([:flat])
  _ = game.act(:yield)
  expect game.memory == Memory()
}

test "nothing that follows a showing depends on a hidden part" {
  hidden = each(Gesture.all)
  cover = Cover.all.first_where(cover => cover.hides == hidden.part) else panic("each has a cover")
  var plain = Setup { cover }.sitting()
  _ = play(edit plain, [each("aside", "flat"), each("up", "lashing"), each("blink", "away")])
  var sly = copy plain
  _ = play(edit sly, [hidden.name])
  for line in ["show", each("yield", "hold", "push"), "status"] {
    expect sly.respond(line) == plain.respond(line)
  }
}

test "a tail behind the basket neither proposes nor is judged" with scenarios {
  input = "yield\nears aside\ntail lashing\nshow\ntail up\nslow blink\nshow\npush\n"
  with_program(() => {
    expect run_command("--seed 1", input: input) == transcript("basket")
  })
}

test "a blink in the glare neither signs nor is judged" with scenarios {
  setup = Setup {
    seed: 6,
    day: 13,
    errand: :patrol,
    mood: :brisk,
    cover: :glare,
    goodwill: 9,
    respect: 5,
    ledger: [page(:blink, kept: 4)],
  }

  with_program(() => {
    write_file("cats", setup.saved())
    expect run_command("cats", input: "tail up\nslow blink\nshow\nyield\n") == transcript("glare")
  })
}
