import ./samples { badger, cat, owl, plump, sample_level, shy, wording_of, wren }

fn game_with(changes: [(Size, Size)]) -> Game {
  var game = Game.new(sample_level())
  for (slot, choice) in changes { game.place(slot, choice) }
  game
}

test "the right word wins, and one that also wets the inkwell doesn't" {
  expect not game_with([]).is_won() and not game_with([(owl, wren)]).is_won()
  expect game_with([(shy, plump)]).is_won()
}

test "a word that isn't in the bank, or is of another kind, is refused" {
  expect game_with([(owl, each(plump, 3))]) fails :does_not_fit
}

test "a word that's in use moves, even with no changes left" {
  expect game_with([(shy, plump), (owl, wren), (cat, wren)]).wording
    == wording_of([(shy, plump), (cat, wren)])
}

test "at the limit, a changed word can change again, and putting one back frees a change" {
  var game = game_with([(shy, plump), (owl, wren)])
  expect game.place(cat, badger) fails :no_changes_left
  game.place(owl, badger)
  game.restore(shy)
  expect game.changes_left() == 1
  game.place(cat, wren)
}

test "cycling goes through the words that fit, and back to the opening's" {
  var game = game_with([])
  for word in ["wren", "badger", "owl", "wren"] {
    game.cycle(owl)
    expect game.level.puzzle.word_at(game.wording, owl) == word
  }

  game.cycle(cat)
  expect game.wording == wording_of([(owl, wren), (cat, badger)])
  expect game.cycle(0) fails :none_free
}

test "undo takes back a restart, and skips what changed nothing" {
  var game = game_with([(owl, wren), (cat, badger), (cat, badger)])
  game.restart()
  expect game.wording == wording_of([])
  game.undo()
  game.undo()
  expect game.wording == wording_of([(owl, wren)])
  for _ in 0..3 { game.undo() }
  expect game.wording == wording_of([])
}

test "replaying a game's moves brings back its words and all that it can undo" {
  var game = game_with([(owl, wren), (cat, wren), (cat, wren), (owl, badger)])
  game.restore(cat)
  game.restart()
  game.cycle(cat)
  game.place(shy, plump)
  for _ in 0..each(0..9) { game.undo() }
  expect Game.replay(sample_level(), game.moves) == game
}

test "moves that the rules refuse, or that change nothing, can't be replayed" {
  moves: List<Move> = each(
    [:place(owl, plump)],
    [:place(owl, 3)],
    [:place(0, wren)],
    [:place(7, wren)],
    [:place(shy, plump), :place(owl, wren), :place(cat, badger), :restart],
    [:place(owl, wren), :place(owl, wren)],
    [:restore(owl)],
    [:restore(7)],
    [:restart],
  )

  expect Game.replay(sample_level(), moves) is none
}
