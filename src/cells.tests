// Reads a frame back with its styles, which Frame.text leaves out.
import extra/tui { Frame, Style }

pub data Cell { mark: Text = " ", style: Style = Style {} }

// Returns a frame's rows. Every character that the game draws is one column wide.
pub fn of(frame: Frame) -> List<List<Cell>> {
  frame.runs().map(runs => {
    var row = runs.flat_map(run => {
      run.text.char_list().map(char => Cell { mark: "{char}", style: run.style })
    })

    row.grow_to(frame.columns, Cell {})
    row
  })
}

// Returns the pieces of text whose style `is_wanted` accepts, in reading order.
pub fn styled(frame: Frame, is_wanted: fn(Style) -> Bool) -> List<Text> {
  var found = List<Text>()
  for runs in frame.runs() {
    for run in runs {
      if is_wanted(run.style) { found.push(run.text) }
    }
  }

  found
}
