// The state of the interface, and what the player can do to it. It knows nothing of the screen.
import ./cursor { Direction }
import ./game { Game, Refusal }
import ./level { Level }
import ./typeset

pub type App {
  pub readonly game: Game,
  // The slot that the next edit applies to.
  pub readonly selected: Size,
  // Why the last edit was refused.
  pub readonly refusal: Refusal? = none,
}

pub type Edit = place(Size) | cycle | restore

pub fn App.new(take level: Level) -> App {
  selected = level.puzzle.open_slots().first() else panic("a level has a word to change")
  App { game: Game.new(level), selected }
}

pub fn App.move(edit self, direction: Direction) {
  @refusal = none
  stops = @game.level.puzzle.open_slots()
  @selected = cursor.move(stops, typeset.spans(@game.lines()), @selected, direction)
}

// A paragraph that has won is left alone, so that one key too many can't spoil it.
pub fn App.reword(edit self, change: Edit) {
  @refusal = none
  if @game.is_won() { return }
  match change {
    :place(choice) => @game.place(@selected, choice) catch refusal { @refusal = refusal }
    :cycle => @game.cycle(@selected) catch refusal { @refusal = refusal }
    :restore => @game.restore(@selected)
  }
}

pub fn App.undo(edit self) {
  @refusal = none
  @game.undo()
}

pub fn App.restart(edit self) {
  @refusal = none
  @game.restart()
}
