import codec

fn sample_save() -> Save {
  var pages = List.filled(12, SavedPage {})
  pages[0] = SavedPage { has_star: true, moves: [:place(8, 1), :restart] }
  pages[1] = SavedPage { moves: [:place(3, 0), :restore(3)] }
  Save { seed: 7, open_page: 1, pages }
}

test "a save reads back as it was written" (save: Save) { expect decode(encode(save)) == save }

test "a save that's cut short anywhere, or has more on its end, is refused" {
  contents = encode(sample_save())
  for size in 0..contents.size { expect decode(contents[..size]) is none }
  expect decode(concat([contents, each("\n", "\x00\x00\x00\x00")])) is none
}

test "a save with any one byte changed is refused" {
  contents = encode(sample_save())
  for at, byte in contents {
    for flipped in u8(1)..=255 {
      var garbled = copy contents
      garbled[at] = byte ^ flipped
      expect decode(garbled) is none
    }
  }
}

test "a file of zeros is refused, though four of them are the checksum of nothing" {
  expect decode(List.filled(each(4, 5, 4096), u8(0))) is none
}

test "a save that the first version wrote still reads" {
  hex = "832f3ec7dfe9ecac0234072a3f62c22afa0801c070ef0162c22afa0300c1"
    + "027b0300600060006000600060006000600060006000600001079cd96d80"
  expect decode(codec.from_hex(hex) else panic("it's hex")) == sample_save()
}
