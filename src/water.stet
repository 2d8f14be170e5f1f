// How one drop falls through a wrapped paragraph.

// The way that one drop takes.
pub data Trickle {
  // The column where it entered, and then its column in each line that it got through.
  columns: List<Size>,
  // The column where it fell out of the last line, or none if a line soaked it up.
  landing: Size?,
}

// Returns whether a line has a single space between two words here. Neither doubled spaces nor the
// blank after a short line count.
fn is_gap(line: Str, column: Int) -> Bool {
  0 < column < line.size - 1
    and line[column] == ' '
    and line[column - 1] != ' '
    and line[column + 1] != ' '
}

// Returns where a drop that's above `column` enters the line, or none if it's blocked.
fn step(line: Str, column: Size) -> Size? {
  if is_gap(line, column) { return column }
  if is_gap(line, column - 1) { return column - 1 }
  if is_gap(line, column + 1) { return column + 1 }
  none
}

// The rules, in terms that share nothing with the code.
spec fn is_lone_space(line: Str, column: Int) -> Bool {
  column >= 1
    and column + 2 <= line.size
    and (every near in column - 1..=column + 1 { (line[near] == ' ') == (near == column) })
}

spec fn is_preferred_move(line: Str, from: Int, to: Int) -> Bool {
  to
    == if is_lone_space(line, from) {
      from
    } else if is_lone_space(line, from - 1) {
      from - 1
    } else {
      from + 1
    }
}

spec fn is_blocked(line: Str, column: Int) -> Bool {
  every near in column - 1..=column + 1 { not is_lone_space(line, near) }
}

pub fn fall(lines: [Text], entry: Size) -> Trickle {
  spec path = result.columns
  claim 1 <= path.size <= lines.size + 1 and path[0] == entry

  // Water never passes through a letter, a doubled space or a margin, and never jumps.
  claim every row in 0..path.size - 1 {
    is_lone_space(lines[row], path[row + 1]) and (path[row + 1] - path[row]).abs() <= 1
  }

  // It goes straight down if it can, and left at a fork.
  claim every row in 0..path.size - 1 { is_preferred_move(lines[row], path[row], path[row + 1]) }

  // It stops only where it has no way on, and otherwise lands below its last space.
  claim if path.size <= lines.size {
    result.landing is none and is_blocked(lines[path.size - 1], path[path.size - 1])
  } else {
    result.landing == path[path.size - 1]
  }

  var columns: List<Size> = [entry], column = entry
  for line in lines {
    column = step(line, column) else return Trickle { columns, landing: none }
    columns.push(column)
  }

  Trickle { columns, landing: column }
}

// Returns whether the drop ever had a space on both sides below it, as around the word "a".
pub fn Trickle.meets_fork(self, lines: [Text]) -> Bool {
  for row in 0..@columns.size - 1 {
    if is_gap(lines[row], @columns[row] - 1) and is_gap(lines[row], @columns[row] + 1) {
      return true
    }
  }

  false
}
