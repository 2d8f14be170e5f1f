// One level, as the player has reworded it so far.
import ./level { Level }
import ./puzzle { Wording }
import ./typeset

pub type Game {
  pub readonly level: Level,
  pub readonly wording: Wording,
  // The wordings that undo goes back through, oldest first.
  past: List<Wording>,
  // The move that led on from each of those. They're all that a save needs of a page.
  pub readonly moves: List<Move> = [],
}
  // Whatever the player does, her paragraph keeps to the bank and to the stated number of changes.
  claim @level.puzzle.is_fair(@wording)
  claim every earlier in @past { @level.puzzle.is_fair(earlier) }

  // Undo leads all the way back to the opening paragraph.
  claim (if @past.is_empty() { @wording } else { @past[0] }).all(entry => entry is none)

  claim @moves.size == @past.size
    and (every step in 0..@moves.size {
      leads(@past[step], @moves[step], @wording_after(step + 1))
    })

pub type Move = place(slot: Size, choice: Size) | restore(slot: Size) | restart

// Whether this move changes the one wording into the other.
spec fn leads(before: Wording, move: Move, after: Wording) -> Bool {
  after != before and after.size == before.size and match move {
    :place(slot, choice) => slot < after.size
      and after[slot] == choice
      and (every other, entry in before {
        other == slot or after[other] == if entry == choice { none } else { entry }
      })
    :restore(slot) => slot < after.size and after == before.with_item_at(slot, none)
    :restart => after.all(entry => entry is none)
  }
}

spec fn Game.wording_after(self, steps: Int) -> Wording {
  if 0 <= steps < @past.size { @past[steps] } else { @wording }
}

pub type Refusal = does_not_fit | no_changes_left | none_free

pub fn Game.new(take level: Level) -> Game {
  claim result.level == level and result.wording.all(entry => entry is none) and result.past == []

  wording = level.puzzle.opening()
  Game { level, wording, past: [] }
}

pub fn Game.lines(self) -> List<Text> {
  claim result.join(" ") == @level.puzzle.words(@wording).join(" ")
  claim every line in result { line.size <= @level.puzzle.width or not line.has(' ') }
  claim typeset.is_filled(result, @level.puzzle.width)

  @level.puzzle.lines(@wording)
}

pub fn Game.is_won(self) -> Bool {
  // The paragraph that's judged is the one that the player sees.
  claim result == @level.puzzle.garden.is_won_by(@lines())

  @level.puzzle.is_won_by(@wording)
}

pub fn Game.changes_left(self) -> Size {
  claim result + @wording.count(entry => entry is not none) == @level.puzzle.max_changes

  @level.puzzle.max_changes - puzzle.change_count(@wording)
}

// Whether this game is one step on from `before`, so that one undo leads back there. A step that
// changed no word leaves nothing to undo.
spec fn Game.follows(self, before: Game) -> Bool {
  @level == before.level
    and @past
      == if @wording == before.wording { before.past } else { before.past + [before.wording] }
}

// Moves on to a new wording, in a way that can be undone.
fn Game.adopt(edit self, take wording: Wording, move: Move) {
  proved require @level.puzzle.is_fair(wording)
  proved require wording == @wording or leads(@wording, move, wording)

  if wording == @wording { return }
  @past.push(replace(edit @wording, wording))
  @moves.push(move)
}

// Puts a bank word in a slot. If the word was in another slot, that one gets its opening word back.
pub fn Game.place(edit self, slot: Size, choice: Size) {
  claim if succeeds { @wording[slot] == choice } else { identical(self, old self) }
  claim @follows(old self)

  // No other word changes, unless this one was moved from there.
  claim if succeeds {
    every other, entry in old @wording {
      other == slot or @wording[other] == if entry == choice { none } else { entry }
    }
  }

  // A word that fits is refused only if it would take one more change than is left. Changing a
  // changed word again, or moving a bank word, takes none.
  spec rules = (old @level).puzzle
  claim if slot < rules.slots.size
      and choice < rules.bank.size
      and rules.slots[slot].kind == rules.bank[choice].kind
      and ((old @wording).count(entry => entry is not none) < rules.max_changes
        or (old @wording)[slot] is not none
        or (old @wording).has(choice)) {
    succeeds
  }

  if not @level.puzzle.fits(slot, choice) { fail Refusal.does_not_fit }
  var wording = @wording
  if wording.find(choice) is some(elsewhere) { wording[elsewhere] = none }
  wording[slot] = choice
  if puzzle.change_count(wording) > @level.puzzle.max_changes { fail Refusal.no_changes_left }
  @adopt(wording, :place(slot, choice))
}

// Gives a slot its opening word back, which refunds the change.
pub fn Game.restore(edit self, slot: Size) {
  require slot < @wording.size
  claim @wording == (old @wording).with_item_at(slot, none) and @follows(old self)

  var wording = @wording
  wording[slot] = none
  @adopt(wording, :restore(slot))
}

// Tries the bank's next free word that fits the slot. After the last comes the opening word.
pub fn Game.cycle(edit self, slot: Size) {
  require slot < @wording.size
  claim if succeeds { @follows(old self) } else { identical(self, old self) }

  // It never takes a word from another slot.
  claim every other, entry in old @wording { other == slot or @wording[other] == entry }

  first = if @wording[slot] is some(current) { current + 1 } else { 0 }
  for choice in first..@level.puzzle.bank.size {
    if @level.puzzle.fits(slot, choice) and not @wording.has(choice) { return @place(slot, choice) }
  }

  if @wording[slot] is none { fail Refusal.none_free }
  @restore(slot)
}

pub fn Game.restart(edit self) {
  claim @wording.all(entry => entry is none) and @follows(old self)

  @adopt(@level.puzzle.opening(), :restart)
}

pub fn Game.can_undo(self) -> Bool { not @past.is_empty() }

pub fn Game.undo(edit self) {
  claim @level == old @level
  claim (old self).can_undo() == (self != old self)
  claim if (old @past).is_empty() {
    identical(self, old self)
  } else {
    @past + [@wording] == old @past
  }

  if @past.pop() is some(earlier) { @wording = earlier }
  _ = @moves.pop()
}

// Makes these moves again, by the same rules as the player's. Returns none if one of them is
// refused or changes nothing, since no game has such a move.
pub fn Game.replay(take level: Level, moves: [Move]) -> Game? {
  claim if result is some(game) { game.level == level and game.moves == moves }

  // Any game's moves bring back that very game, with its words and all that it can undo.
  claim every played: Game {
    if played.level == level and played.moves == moves { result == played }
  }

  var game = Game.new(level)
  for made, move in moves {
    invariant game.level == old level and game.moves == moves[..made]
    invariant every played: Game {
      if played.level == old level and played.moves == moves {
        game.past == played.past[..made] and game.wording == played.wording_after(made)
      }
    }

    // A word that the played game put in a new place took a change, so there's one left for it.
    prove every played: Game {
      if played.level == old level and played.moves == moves and move is :place(slot, choice) {
        played.level.puzzle.is_fair(played.wording_after(made + 1))
          and leads(game.wording, move, played.wording_after(made + 1))
          and (game.wording[slot] is not none
            or game.wording.has(choice)
            or played.wording_after(made + 1) == game.wording.with_item_at(slot, choice))
      }
    }

    match move {
      :place(slot, choice) => game.place(slot, choice) catch _ { return none }
      :restore(slot) => if slot < game.wording.size { game.restore(slot) }
      :restart => game.restart()
    }

    if game.moves.size == made { return none }
  }

  game
}

// Returns whether a page with or without its star could have come to this: a win earns the star,
// and only a restart leads on from one.
pub fn Game.respects_wins(self, has_star: Bool) -> Bool {
  for step, earlier in @past {
    if @level.puzzle.is_won_by(earlier) and not (has_star and @moves[step] is :restart) {
      return false
    }
  }

  has_star or not @is_won()
}

// Returns a slot whose word differs from the hidden paragraph's, or none if there isn't one. A
// change that was wasted comes first, so that there's always one to spend on the others.
pub fn Game.slot_to_mend(self) -> Size? {
  claim (result is none) == (@wording == @level.solution)
  claim if result is some(slot) { @wording[slot] != @level.solution[slot] }

  // A hint never asks for a change that the player can't afford.
  claim if result is some(slot) and @wording[slot] is none {
    @wording.count(entry => entry is not none) < @level.puzzle.max_changes
  }

  wrong = @level.puzzle.open_slots().filter(slot => @wording[slot] != @level.solution[slot])
  prove every slot in 0..@wording.size {
    wrong.has(slot) == (@wording[slot] != @level.solution[slot])
  }

  wrong.first_where(slot => @level.solution[slot] is none) else wrong.first()
}
