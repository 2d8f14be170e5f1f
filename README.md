# Rain Through the Paragraph

A puzzle for the terminal. Reword a wrapped paragraph so that rain trickles through its spaces,
waters every flower and misses the inkwell.

```
          ▄█▄  ▄█▄                           Changes
           •    ╎                            ●  1 of 1 used
           ╎    ╎
░░The first│drop│fell on a tiny░░░░░         Word bank
░░cat, who╱slept│under a kite░░░░░░░         1 thimble    thing
░░until it│was time for tea.░░░░░░░░         2 slept      deed     used
          ╎                                  3 daydreamed deed     +5
          •
         (@)                                 0 wept       put back -1
         ╲│╱ ▗▄▖
         ▜█▛ INK
▀▀▀▀▀▀▀▀▀▀▀▀▀▀▀▀▀▀▀▀▀▀▀▀▀▀▀▀▀▀▀▀▀▀▀▀
```

## Playing
It needs a UTF-8 terminal of at least 78 by 22.

    stet build -o tmp/rain
    tmp/rain             # the book that was saved last, or else seed 1
    tmp/rain --seed 7    # another book: the same stories with other words, and so other puzzles
    tmp/rain --no-save   # for a friend: it starts afresh, and doesn't read or write your saves

A book has twelve pages, from one flower and one change to three and four. For new puzzles, press
`>` to take down the next book.

A drop falls into the space directly below it, or else the one to its left, or else the one to its
right. If there's none, it soaks in. Each page says how many words you may change. A page that
you've won is locked until you undo or restart it.

| Key | What it does |
|-|-|
| arrows | choose an underlined word |
| 1 to 9 | swap it for that word of the bank, if it's of the same kind |
| Space | try the next word that fits |
| 0 or Backspace | put the old word back, which refunds the change |
| u, r | undo, restart the page |
| h | point to a word to change, and the second time, say what to put there |
| Enter | go on after a win |
| n, p | turn to the next or the previous page |
| >, < | open the book whose seed is one higher, or one lower. If the game is "Not saved" and you have a star or anything to undo, it asks first, and y confirms |
| ? | show the rules |
| q | quit, which asks first in the same way |

## Saves
The game saves each change before it shows it, and reopens where you left it. Each seed is a book
with its own save: its stars, its open page, and every page's words and whole undo history. The
selection and messages aren't kept, and just looking makes no save.

A save is the file `seed-N`, as in `seed-7`, in `$XDG_STATE_HOME/rain`, or else in
`$HOME/.local/state/rain`. The folder is made if it's missing. **Deleting the file starts that book
over.** The folder also has `last`, which names the book that was saved last, and an empty `.lock-N`
for each book that's been opened. The tests use folders of their own, and never touch yours.

- Different books can be open at once, but each in only one window. `>` and `<` free the book that
  you leave, and keep you where you are if the other is open elsewhere.
- A book with a damaged save starts afresh, and says so each time that it opens. Your first change
  sets the file aside as `seed-7.damaged-1`, or the next number that's free.
- If the game can't save, you can still play, and "Not saved" follows the seed, with the reason.
  After a write fails, it tries again at every change and at q, `>` and `<`. If it couldn't use the
  folder or read the save as the book opened, it saves nothing until you open a book again.
- If another file takes the save's place while its book is open, even an older copy, that file is left
  alone. The game becomes "Not saved" at your next change, q, `>` or `<`.

## Limits
- Deleting a `.lock-N` file, or the folder, while a game runs can let two windows into one book.
- A save that's a link is neither read nor written. The one exception is that a link to another file in
  the folder of saves is read.
- Ctrl-C and signals can be held up by a page or book that's opening, a slow disk, a stalled terminal
  or, for Ctrl-C, a paste that never ends.

## How sure it is
**Proved.** The proofs are about the game's rules. They don't rule out a crash or a hang. They also
stop short of the keys, the screen and the files, so those are only tested, for every rule below.

The puzzle (src/water.stet, typeset.stet, garden.stet, builder.stet and book.stet)
- A drop moves one line at a time, at most one column sideways, and only through a single space
  between two words. It goes straight down if it can and left at a fork, and stops only where it
  has no way on.
- Wrapping never loses, splits or reorders a word, or adds a space. A line breaks only where the
  next word wouldn't fit, and only a lone word can be wider than the page.
- A paragraph wins exactly when rain lands on every flower and none lands on the inkwell.
- A page has one more cloud than flowers. Clouds never touch, and nor do the pots and the inkwell.
  That they all fit on the page is only tested.

Playing (src/puzzle.stet, game.stet and app.stet)
- Each word is the one that the page began with, or a bank word of the same kind. No bank word is in
  two places, and you never have more changes than the page allows. That holds whatever is in a
  save, and after any undo.
- A bank word of the right kind is refused only if it needs a change and you have none left. A
  refusal changes nothing. A swap changes no other word, unless it moves a bank word from there.
  Which word Space tries next is only tested.
- One undo takes back exactly one swap, put-back or restart.
- A hint selects a word that differs from the hidden solution, and that you can afford to change.
  What the hint says is only tested.
- A won page ignores swaps, put-backs, hints and the arrows.
- Any swap that wins earns the page its star. You never earn one without a win, and play never takes
  one away.
- Turning the page loses no words or undo history. Going on after a win leads to the next unsolved
  page, round the end of the book.
- Every page is built from its book's seed. That another seed gives other puzzles is only tested.

Saving and changing books (src/app.stet, game.stet, save.stet, sitting.stet and storage.stet)
- Unless saving is off, any change to your stars, your open page or a page's words marks the book as
  needing a save. That the save is then written, before the screen shows the change, is only tested.
- A save holds the book's seed, open page, stars and every move. If the game accepts the save, you
  get back exactly those, with the same words and undo history. That it always accepts its own saves
  is only tested.
- Before you quit or change books, you're asked exactly when the game is "Not saved" and you have a
  star or something to undo. Staying changes nothing. That a failed save, or something else in the
  save's place, always makes the game "Not saved" is only tested.
- A write only ever sets out to replace a save that the game has on record as its own, and once it
  succeeds, no earlier save is on that record. What else goes on the record, and that any other file
  is really left alone, is only tested.
- The game writes a save only after finding that it has that book's lock. That the lock keeps other
  windows out is only tested.
- Changing books opens the seed that you asked for, with that seed's puzzles, and skips the rules.
  Or else it reports that book as open elsewhere, and leaves your game as it was. That's for a book
  that looked free when you pressed the key. Refusing one that didn't, and whether it's really open
  elsewhere, are only tested. Opening a book doesn't save it, or set a damaged save aside.
- After you change books, you should see that book's progress alone, and your changes should go into
  its save alone. Just part of that is proved: each save that's written is marked with the open
  book's seed. That the right file is read and written is only tested.

**Checked whenever a page is built:** its hidden solution wins, using only the bank and the stated
number of changes. No flower starts out watered, and there's no way to win in fewer changes. It's
proved that these checks let no bad page through (src/level.stet, builder.stet and solver.stet).

**Only tested**
- That the builder finds a level at all. It tries until it does, and isn't proved to end. All twelve
  pages are built with a few seeds, and the first five with generated ones.
- That a bank has no word twice and none that's in a blank of the opening, that a page meant to have
  a fork has one, and that the inkwell rules out a wording that would otherwise win.
- All that touches a file: where saves go, which book opens, the lock, `--no-save`, noticing damage and
  setting it aside, and that one book never changes another's save. That includes keeping two windows
  out of one book as they change books, freeing the one that's left before the next opens, and
  refusing a busy one without a wait. The real main runs on a simulated machine, with races, kills,
  power cuts, a failing disk, and saves that are replaced, damaged or deleted during play
  (src/storage.tests). The built program is timed with 10,000 steps to undo and with a held `>`, and
  changes books in two windows (test/run.stet).
- Which key does what, where the arrows go, and that no key changes a page that's out of sight. That
  includes which seed `--seed`, `>` and `<` ask for, that only y or Y confirms a question, and that
  only Ctrl-C skips one. One test wins all twelve pages by keys.
- The screen. On every page, tests read back the words, the highlight, each mark of the rain, the
  garden, the bank and the status line, and compare them with the game. They also read the foot, and
  the question that q asks, in windows of many sizes. Nothing checks how the colors look.
