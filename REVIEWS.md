# Reviews

## 2027-01-09: changing books (at 86c1ce5)
I found two small bugs, both about waiting. I found no lost save, wrong verdict or panic.

### Bugs
Each begins with XDG_STATE_HOME naming an empty folder, in windows of 78 by 22. The times are from
`stet build`, on an idle machine with four cores.

**1. The book that I left stays shut to other windows for seconds, if the next one has been played.**
- Input: with `--seed 7`, press Enter, then Space and n twelve times over, then q. With `--seed 6`,
  press Enter and `>`. Half a second later, start `--seed 6` in a second window.
- Right: it opens. The ticket says that `>` ends my game "there and then", and that "another window
  can open the book that I left straight away". NOTES.md says "at once".
- Seen, three times of three: "rain: seed 6 is already open in another window", with status 1. `>`
  from seed 5 in a third window is refused too. The first window goes on showing seed 6, frozen, for
  2.6 to 3.1 s after the key. Once it shows seed 7, seed 6 opens.
- Finished books, which the ticket is about, do the same. `>` took 0.6 to 2.5 s into each of seeds
  1 to 8, and 3 s into seed 52.

**2. Holding `>` against a book that's open elsewhere freezes the game, even for Ctrl-C.**
- Input: start, and press Enter. Leave `--seed 2` running in a second window. In the first, hold `>`
  for 3 s (90 keys, at 30 a second), let go, and press Ctrl-C.
- Right: it ends at once, as NOTES.md says of Ctrl-C. With no second window, the same keys end it in
  0.01 s.
- Seen: it ends 6 s later, which is twice as long as the key was held. An n in place of Ctrl-C waits
  as long. If I quit the second window during the freeze, as the message invites me to, the first
  runs on by itself to seed 61.

### For the owner to decide
- **Deleting the folder, or just its `.lock-N` files, lets two windows into one book.** NOTES.md
  names the first, but the ticket says "never". With seeds 1 and 2 open, I deleted the lock files,
  and `<` in the second window opened seed 1. Once it had saved, the first was "Not saved: another
  file is in the save's place", so only one window's play can be kept. Browsing leaves an empty lock
  file for every book (10,001 after 10,000 `>`), which invites a tidy-up. Should README.md warn
  against it, or should the game hold up to it?
- **Passing over a damaged book uses up its only warning.** With `seed-2` cut short, `>>` sent
  together from seed 1 set it aside, and the message was never drawn. `<` then showed seed 2 with no
  stars and no word of why. The old file was kept. Should the message last until it's been seen?
- **A save that's a link isn't read either.** NOTES.md says only that a write fails. I moved `seed-1`
  out of the folder and linked to it, as someone who syncs saves might. The book opened afresh, with
  "Not saved: the save can't be read". The file is left alone, but README.md doesn't mention links.
- **Deleting an open book's save, and then leaving by `>` or q with no further change, asks nothing,**
  and the stars that were on the screen are gone. That fits "deleting the file starts that book
  over", but one more change would have saved them all again.
- The open question in NOTES.md behaves as it's written there: with something to lose, `>` asks.

### What else I tried
All of it was on the built program, through pseudo-terminals, and went as it should.
- The ticket's six cases. Bursts such as `><` 200 times, `>` with Ctrl-Z or Ctrl-C, pasting, a hangup,
  and the question about books in a window that shrinks. 10,000 `>` took 9 s and 4 MB.
- 182 whole books, including those on both sides of the largest seed: random keys on every page, and
  then hints until it was won. A separate model of the rain, which read only the screen, agreed with
  every verdict. Each page opened with no flower watered, and took just its stated changes. Each
  book still said "The End" after `>` and `<`.
- Four windows at once among six books, for two minutes: 274 changes of book, 731 refusals and 86
  kills. Every book opened as it was last seen, and no window kept another book's lock.
- A pipe, a folder, a hard link and four kinds of link in place of `seed-2`, `.lock-2` and `last`. A
  save that's replaced while it's open. XDG_STATE_HOME empty, relative, linked, and not UTF-8. Bad
  seeds, no terminal, and 10,000 presses of Space on one page.

I didn't try a full disk, a power cut, or a folder that the user may not write.
