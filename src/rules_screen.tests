test "each example shows what its caption says" {
  var frame = Frame.new((78, 22))
  draw(edit frame, 2)
  lines = frame.text().lines()
  expect lines[11..15] == [
    "  ░░soft│rain░░      ░░small\u{2572}pond░░     ░░on\u{2571}a leaf░░      ░░downpours░░",
    "        ╎                   ╎               ╎",
    "        ╎                   ╎               •",
    "  straight down      or diagonally      left at a fork     or it soaks in",
  ]
}
