fn game_in(parts: [Text]) -> Game? {
  SaveFile { path: "cats", contents: concat(["\{{parts.join(",")}}"]) }.game()
}

test "a saved game is read if it's whole, and refused if any one of its parts is missing" {
  saved = json.parse(json.encode(Game(1)))
  parts = saved.root().entries().map(part => "\"{part.name}\":{part.value.json()}")
  expect game_in(parts) == Game(1)
  missing = each(parts)
  expect game_in(parts.filter(part => part != missing)) fails Problem.not_a_game
}
