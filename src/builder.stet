// Builds a level backwards. It finds a paragraph that rivers already run through, plants flowers
// below them, and then hides that paragraph by sending some of its words to the bank.
import random { Rng }
import ./garden { Garden, rains_on }
import ./level { Level }
import ./puzzle { BankWord, Puzzle, Slot, Wording }
import ./solver
import ./story
import ./typeset
import ./water

pub data Recipe {
  title: Text,
  story: Text,
  width: Size,
  flowers: Size,
  changes: Size,
  // How many words the bank has besides those of the hidden paragraph.
  decoys: Size,
  // Whether one of the hidden paragraph's rivers has to meet a fork.
  needs_fork: Bool = false,
}

// Clouds and pots are drawn three columns wide, so this leaves a column between them.
const min_spacing = 4

// A way right through a paragraph.
data River { cloud: Size, landing: Size, has_fork: Bool }

// Whether things that are three columns wide, and centered on these, have a column between them.
spec fn stand_apart(middles: [Size]) -> Bool {
  every at, middle in middles {
    every other in middles[..at] { middle + 1 < other - 2 or other + 1 < middle - 2 }
  }
}

spec fn is_laid_out(garden: Garden, flowers: Size) -> Bool {
  garden.flowers.size == flowers
    and garden.clouds.size == flowers + 1
    and stand_apart(garden.clouds)
    and stand_apart(garden.flowers + [garden.inkwell])
}

spec fn opens_dry(puzzle: Puzzle) -> Bool {
  opening = puzzle.lines(puzzle.opening())
  every flower in puzzle.garden.flowers { not rains_on(opening, puzzle.garden.clouds, flower) }
}

spec fn takes_every_change(puzzle: Puzzle) -> Bool {
  every wording: Wording {
    if solver.is_winner(puzzle, wording) { solver.changes_in(wording) == puzzle.max_changes }
  }
}

// What the player can count on, besides that the level can be solved.
pub spec fn Recipe.is_met_by(self, puzzle: Puzzle) -> Bool {
  puzzle.width == @width
    and puzzle.max_changes == @changes
    and is_laid_out(puzzle.garden, @flowers)
    and opens_dry(puzzle)
    and takes_every_change(puzzle)
}

// Most attempts come to nothing, so a recipe has to be one that a fair share of them can meet.
pub fn build(recipe: Recipe, edit rng: Rng) -> Level {
  claim recipe.is_met_by(result.puzzle)

  loop {
    if attempt(recipe, edit rng) is some(level) { return level }
  }
}

fn attempt(recipe: Recipe, edit rng: Rng) -> Level? {
  claim if result is some(level) { recipe.is_met_by(level.puzzle) }

  working = story.fill(recipe.story, edit rng)
  lines = typeset.wrap(working.map(slot => "{slot.word}{slot.punctuation}"), recipe.width)
  garden = try plant(recipe, lines, edit rng)
  var (puzzle, solution) = try hide(recipe, working, garden, edit rng)

  // The opening has the hidden paragraph's height, and leaves every flower to be watered.
  opening = puzzle.lines(puzzle.opening())
  if opening.size != lines.size or has_wet_flower(garden, opening) { return none }

  if has_shortcut(puzzle) { return none }
  puzzle.garden = try place_inkwell(puzzle, lines, edit rng)

  // The inkwell came with one more cloud, whose rain may reach a flower.
  if has_wet_flower(puzzle.garden, opening) or has_shortcut(puzzle) { return none }
  Level.checked(puzzle, solution)
}

fn has_wet_flower(planted: Garden, lines: [Text]) -> Bool {
  claim result == (any flower in planted.flowers { rains_on(lines, planted.clouds, flower) })

  rain = garden.landings(lines, planted.clouds)
  planted.flowers.any(flower => garden.is_wet(flower, rain))
}

fn has_shortcut(puzzle: Puzzle) -> Bool {
  claim result or takes_every_change(puzzle)

  not solver.solutions(puzzle, puzzle.max_changes - 1).is_empty()
}

// Returns a paragraph's rivers, in a random order.
fn rivers(lines: [Text], edit rng: Rng) -> List<River> {
  var found = List<River>()
  for cloud in 0..lines[0].size {
    trickle = water.fall(lines, cloud)
    landing = trickle.landing else continue
    found.push(River { cloud, landing, has_fork: trickle.meets_fork(lines) })
  }

  rng.shuffle(edit found)
  found
}

fn has_room(garden: Garden, river: River) -> Bool {
  garden.clouds.all(cloud => (cloud - river.cloud).abs() >= min_spacing)
    and garden.flowers.all(flower => (flower - river.landing).abs() >= min_spacing)
}

// Puts a cloud above and a flower below each of enough rivers. For now the inkwell stands off the
// page, where no rain can reach it.
fn plant(recipe: Recipe, lines: [Text], edit rng: Rng) -> Garden? {
  claim if result is some(planted) {
    planted.flowers.size == recipe.flowers
      and planted.clouds.size == recipe.flowers
      and stand_apart(planted.clouds)
      and stand_apart(planted.flowers)
  }

  var garden = Garden { clouds: [], flowers: [], inkwell: recipe.width + min_spacing }
  for river in rivers(lines, edit rng) {
    if recipe.needs_fork and garden.flowers.is_empty() and not river.has_fork { continue }
    if not has_room(garden, river) { continue }
    garden.clouds.push(river.cloud)
    garden.flowers.push(river.landing)
    if garden.flowers.size == recipe.flowers { return garden }
  }

  none
}

// Moves some of the working paragraph's words to the bank, among decoys, and puts words of other
// lengths in their places. Returns that puzzle, and the wording that brings the paragraph back.
fn hide(recipe: Recipe, working: [Slot], garden: Garden, edit rng: Rng) -> (Puzzle, Wording)? {
  claim if result is some((puzzle, _)) {
    puzzle.garden == garden
      and puzzle.width == recipe.width
      and puzzle.max_changes == recipe.changes
  }

  var blanks = List<Size>()
  for at, slot in working {
    if slot.kind is not none { blanks.push(at) }
  }

  hidden = rng.sample(blanks, recipe.changes)
  var slots = copy working, bank = List<BankWord>()
  for at in hidden {
    bank.push(BankWord { word: working[at].word, kind: try working[at].kind })
  }

  for at in hidden {
    word = try story.pick_word(try working[at].kind, edit rng, free => {
      free.size != working[at].word.size and is_unused(free, slots, bank)
    })

    slots[at].word = word
  }

  // Only a word's length matters to the rain, so a decoy's is new to its kind.
  for at in rng.sample(blanks, recipe.decoys) {
    kind = try slots[at].kind
    word = try story.pick_word(kind, edit rng, free => {
      is_unused(free, slots, bank)
        and not bank.any(other => other.kind == kind and other.word.size == free.size)
    })

    bank.push(BankWord { word, kind })
  }

  bank.sort_by(entry => (Int(entry.kind), entry.word.size))
  puzzle = Puzzle { slots, bank, width: recipe.width, garden, max_changes: recipe.changes }
  var solution = puzzle.opening()
  for at in hidden {
    solution[at] = bank.find_where(entry => entry.word == working[at].word)
  }

  (puzzle, solution)
}

fn is_unused(word: Str, slots: [Slot], bank: [BankWord]) -> Bool {
  not slots.any(slot => slot.word == word) and not bank.any(entry => entry.word == word)
}

// Makes the inkwell matter. It finds another wording that waters every flower, and puts the inkwell
// and one more cloud at the ends of a river that the working paragraph doesn't have.
fn place_inkwell(puzzle: Puzzle, working_lines: [Text], edit rng: Rng) -> Garden? {
  spec before = puzzle.garden
  claim if result is some(garden)
      and stand_apart(before.clouds)
      and stand_apart(before.flowers)
      and before.clouds.size == before.flowers.size {
    is_laid_out(garden, before.flowers.size)
  }

  for rival in solver.solutions(puzzle, puzzle.max_changes) {
    for river in rivers(puzzle.lines(rival), edit rng) {
      if not has_room(puzzle.garden, river) { continue }
      var garden = Garden { ..puzzle.garden, inkwell: river.landing }
      garden.clouds.push(river.cloud)
      if garden.is_won_by(working_lines) { return garden }
    }
  }

  none
}
