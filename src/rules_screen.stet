// Draws the screen that explains the rules.
import extra/tui { Frame }
import ./palette
import ./scene

const introduction = """
  Printers call a chance channel of spaces down a page a river. Make rivers on
  purpose: water every flower, and keep the rain out of the inkwell.

  A drop only passes through the single space between two words. It falls
  straight down if it can, or else one step to the left or the right.
  """

const how_to_play = """
  Choose an underlined word with the arrows, and swap it for a word of its kind
  from the bank. The lines rewrap, and the rain finds a new way. Each page says
  how many words you may change, and putting one back is free.
  """

data Example { caption: Text, line: Text, cloud: Size }

const examples: List<Example> = [
  Example { caption: "straight down", line: "soft rain", cloud: 4 },
  Example { caption: "or diagonally", line: "small pond", cloud: 4 },
  Example { caption: "left at a fork", line: "on a leaf", cloud: 3 },
  Example { caption: "or it soaks in", line: "downpours", cloud: 4 },
]

const example_columns = 19

pub fn draw(edit frame: Frame, beat: Int) {
  frame.put(0, 0, "Rain Through the Paragraph", palette.strong)
  for row, line in introduction.lines() { frame.put(0, 2 + row, line, palette.plain) }

  for index, example in examples {
    left = 2 + index * example_columns
    frame.put_frame(left, 8, scene.draw_example(example.line, example.cloud, beat))
    frame.put(left, 14, example.caption, palette.faint)
  }

  for row, line in how_to_play.lines() { frame.put(0, 16 + row, line, palette.plain) }
}
