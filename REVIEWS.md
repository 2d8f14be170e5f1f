# Reviews

## 2027-01-09: changing books (at 86c1ce5)
I found two small bugs, both about waiting. I found no lost save, wrong verdict or panic.

### Bugs
Each begins with XDG_STATE_HOME naming an empty folder, in windows of 78 by 22. The times are from
`stet build`, on an idle machine with four cores.

**1. The book that I left stays shut to other windows for seconds, if the next one has been played.**
- Input: with `--seed 7`, press Enter, then Space and n twelve times over, then q. With `--seed 6`,
  press Enter and `>`. Half a second later, start `--seed 6` in a second window.
- Right: it opens. The ticket says that `>` ends my game "there and then", and that "another window
  can open the book that I left straight away". NOTES.md says "at once".
- Seen, three times of three: "rain: seed 6 is already open in another window", with status 1. `>`
  from seed 5 in a third window is refused too. The first window goes on showing seed 6, frozen, for
  2.6 to 3.1 s after the key. Once it shows seed 7, seed 6 opens.
- Finished books, which the ticket is about, do the same. `>` took 0.6 to 2.5 s into each of seeds
  1 to 8, and 3 s into seed 52.

**2. Holding `>` against a book that's open elsewhere freezes the game, even for Ctrl-C.**
- Input: start, and press Enter. Leave `--seed 2` running in a second window. In the first, hold `>`
  for 3 s (90 keys, at 30 a second), let go, and press Ctrl-C.
- Right: it ends at once, as NOTES.md says of Ctrl-C. With no second window, the same keys end it in
  0.01 s.
- Seen: it ends 6 s later, which is twice as long as the key was held. An n in place of Ctrl-C waits
  as long. If I quit the second window during the freeze, as the message invites me to, the first
  runs on by itself to seed 61.

### For the owner to decide
- **Deleting the folder, or just its `.lock-N` files, lets two windows into one book.** NOTES.md
  names the first, but the ticket says "never". With seeds 1 and 2 open, I deleted the lock files,
  and `<` in the second window opened seed 1. Once it had saved, the first was "Not saved: another
  file is in the save's place", so only one window's play can be kept. Browsing leaves an empty lock
  file for every book (10,001 after 10,000 `>`), which invites a tidy-up. Should README.md warn
  against it, or should the game hold up to it?
- **Passing over a damaged book uses up its only warning.** With `seed-2` cut short, `>>` sent
  together from seed 1 set it aside, and the message was never drawn. `<` then showed seed 2 with no
  stars and no word of why. The old file was kept. Should the message last until it's been seen?
- **A save that's a link isn't read either.** NOTES.md says only that a write fails. I moved `seed-1`
  out of the folder and linked to it, as someone who syncs saves might. The book opened afresh, with
  "Not saved: the save can't be read". The file is left alone, but README.md doesn't mention links.
- **Deleting an open book's save, and then leaving by `>` or q with no further change, asks nothing,**
  and the stars that were on the screen are gone. That fits "deleting the file starts that book
  over", but one more change would have saved them all again.
- The open question in NOTES.md behaves as it's written there: with something to lose, `>` asks.

### What else I tried
All of it was on the built program, through pseudo-terminals, and went as it should.
- The ticket's six cases. Bursts such as `><` 200 times, `>` with Ctrl-Z or Ctrl-C, pasting, a hangup,
  and the question about books in a window that shrinks. 10,000 `>` took 9 s and 4 MB.
- 182 whole books, including those on both sides of the largest seed: random keys on every page, and
  then hints until it was won. A separate model of the rain, which read only the screen, agreed with
  every verdict. Each page opened with no flower watered, and took just its stated changes. Each
  book still said "The End" after `>` and `<`.
- Four windows at once among six books, for two minutes: 274 changes of book, 731 refusals and 86
  kills. Every book opened as it was last seen, and no window kept another book's lock.
- A pipe, a folder, a hard link and four kinds of link in place of `seed-2`, `.lock-2` and `last`. A
  save that's replaced while it's open. XDG_STATE_HOME empty, relative, linked, and not UTF-8. Bad
  seeds, no terminal, and 10,000 presses of Space on one page.

I didn't try a full disk, a power cut, or a folder that the user may not write.

## 2027-01-09: failing disks, restored saves and odd terminals (at b99d0a4)
This looked where the review above didn't. I found one small bug, and no wrong verdict or panic. The
code hasn't changed since that review, and I didn't try its two bugs again.

### Bug
**A backup that's copied in while its book is open is overwritten without warning, if it's just one
change old.**
- Input: with XDG_STATE_HOME naming an empty folder, in a window of 78 by 22, start, and press Enter,
  Space (which wins with "slept") and q. Copy `seed-1` aside. Start, and press u. Copy the backup over
  `seed-1`, and press n.
- Right: "Not saved: another file is in the save's place", and the restored file is left alone.
  NOTES.md says "If another file takes the save's place, the game is 'Not saved' until that file
  goes". The game does just that if two changes, such as u and n, come before the backup is restored.
- Seen: there's no "Not saved", and n replaces the restored file. At the next start, page 1 has its
  star, but "wept" and nothing to undo. What's lost is that one change.

### For the owner to decide
- **A replaced save isn't noticed until the next change, so q can lose a star without asking.** I
  pressed right and 1, copied `seed-1` aside, won with u, left and Space, and copied the old file
  back, as a syncing program might. "Not saved" never showed, q ended at once, and the book reopened
  with no star. That suits someone who's restoring a backup, but rule 9 and the line quoted above say
  otherwise. The message is as slow to go: it stays after the other file has been removed, until the
  next try at saving. Should the game look before it ends, or should NOTES.md say "at the next change"?
- **One bad moment as a book opens costs everything that's played in it afterwards.** README.md and
  NOTES.md name this. With a file in place of the folder, I won page 1 and then removed the file. The
  game stayed "Not saved", and the only way to get it saving again, `>`, y, `<`, threw the star away.
  One failed sync or lock at the start also leaves it "Not saved", and shows a book that has a good
  save as new. Should a book that has no save yet try the folder again?
- **Ctrl-C and signals aren't always "at once", as NOTES.md has it.** None of these lost a save.
  - After a paste whose end never arrives (`ESC [200~abc`), the game ignored Space, q and Ctrl-C. It
    was still running after a minute of Ctrl-C. I sent those bytes by hand, and it should be rare.
  - On a slow disk (40 ms added to each sync), holding Space on "kite" for 3 s made Ctrl-C wait 4.5 s.
  - If the terminal has stopped reading, as with a stalled connection, SIGTERM takes 10 to 12 s.
  - While a played book opens, both wait for it: 2 s for seed 2660, the slowest that I found.

### What else I tried
All of it went as it should. It was on the built program, through pseudo-terminals, except the pages.
- 139 runs across two books, in which system calls were made to fail, once or from then on: a full
  disk, a quota, a read-only disk, denied access, no locks, and errors in reads and syncs. Every book
  reopened no earlier than its last screen without "Not saved", and no stray file was left. Limits on
  the size of a file and on open files kept the last good save too.
- 600 garbled saves with their checksums put right. 580 were set aside unchanged, and 20 opened and
  played. Another book's save under the wrong name was set aside, and worked once it was moved back.
- 43,766 pages, from about 3,600 seeds, through a caller of my own. Each was built, in 1.4 s at worst.
  Each garden fitted, no bank repeated a word, each fork was there, and each inkwell mattered.
- Under a real shell: Ctrl-Z with fg, bg, kill, a resize or a closed window, starting in the
  background, SIGHUP ignored, and piping the game into itself. No game outlived its window.
- The folder as a link, a dangling link, and moved away and back during play. Odd names for it, and no
  HOME. Seven values of TERM, NO_COLOR, windows from 0 by 0 to 2000 by 1000, the keypad's Enter, Alt
  and function keys, and bytes that aren't UTF-8. A window that claims to be 65535 by 65535 took over
  2 GB and didn't answer in the 3.5 s that I gave it, but no real one is that large.

The disk's faults were injected by strace, so I didn't try a disk that's really full or a folder that's
really forbidden. Nor did I try a power cut, or look at the colors.
