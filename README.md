# Rain Through the Paragraph

A puzzle for the terminal. Reword a wrapped paragraph so that rain trickles through its spaces,
waters every flower and misses the inkwell.

```
          ▄█▄  ▄█▄                           Changes
           •    ╎                            ●  1 of 1 used
           ╎    ╎
░░The first│drop│fell on a tiny░░░░░         Word bank
░░cat, who╱slept│under a kite░░░░░░░         1 thimble    thing
░░until it│was time for tea.░░░░░░░░         2 slept      deed     used
          ╎                                  3 daydreamed deed     +5
          •
         (@)                                 0 wept       put back -1
         ╲│╱ ▗▄▖
         ▜█▛ INK
▀▀▀▀▀▀▀▀▀▀▀▀▀▀▀▀▀▀▀▀▀▀▀▀▀▀▀▀▀▀▀▀▀▀▀▀
```

## Playing
It needs a UTF-8 terminal of at least 78 by 22.

    stet build -o tmp/rain
    tmp/rain             # the book that was saved last, or else seed 1
    tmp/rain --seed 7    # another book: the same stories with other words, and so other puzzles
    tmp/rain --no-save   # for a friend: it starts afresh, and doesn't read or write your saves

A book has twelve pages, from one flower and one change to three and four. For new puzzles, press
`>` to take down the next book.

A drop falls into the space directly below it, or else the one to its left, or else the one to its
right. If there's none, it soaks in. Each page says how many words you may change. A page that
you've won is locked until you undo or restart it.

| Key | What it does |
|-|-|
| arrows | choose an underlined word |
| 1 to 9 | swap it for that word of the bank, if it's of the same kind |
| Space | try the next word that fits |
| 0 or Backspace | put the old word back, which refunds the change |
| u, r | undo, restart the page |
| h | point to a word to change, and the second time, say what to put there |
| Enter | go on after a win |
| n, p | turn to the next or the previous page |
| >, < | open the book whose seed is one higher, or one lower. If the game is "Not saved" and you have a star or anything to undo, it asks first, and y confirms |
| ? | show the rules |
| q | quit, which asks first in the same way |

## Saves
The game saves each change before it shows it, and reopens where you left it. Each seed is a book
with its own save: its stars, its open page, and every page's words and whole undo history. The
selection and messages aren't kept, and just looking makes no save.

A save is the file `seed-N`, as in `seed-7`, in `$XDG_STATE_HOME/rain`, or else in
`$HOME/.local/state/rain`. The folder is made if it's missing. **Deleting the file starts that book
over.** The folder also has `last`, which names the book that was saved last, and an empty `.lock-N`
for each book that's been opened. The tests use folders of their own, and never touch yours.

- Different books can be open at once, but each in only one window. `>` and `<` free the book that
  you leave, and keep you where you are if the other is open elsewhere.
- A damaged save is kept as `seed-7.damaged-1`, or the next number that's free, and its book starts
  afresh.
- If the game can't save, you can still play, and "Not saved" follows the seed, with the reason.
  After a write fails, it tries again at every change and at q, `>` and `<`. If it couldn't use the
  folder, read the save or set a damaged one aside as the book opened, it saves nothing until you
  open a book again.

## How sure it is
**Proved,** for calls that return
- A drop moves one line at a time, at most one column sideways, and only through a single space
  between two words. It goes straight down if it can and left at a fork, and stops only where it
  has no way on (src/water.stet).
- Wrapping never loses, splits or reorders a word, or adds a space. A line breaks only where the
  next word wouldn't fit the page, and only a lone word can overrun one (src/typeset.stet,
  src/game.stet).
- Each word of the paragraph is its opening word or a bank word of the same kind. No bank word is in
  two places, and the changes never exceed the stated number (src/puzzle.stet, src/game.stet).
- The rules refuse a word that fits only if it would take one more change than is left. Placing it
  changes no other word, except where it was moved from, and a refusal changes nothing. One undo
  takes back exactly one swap, put-back or restart (src/game.stet). That your edits and undos reach
  these rules, for the word that's selected, is only tested. So is Space's search for the next word.
- The word that a hint selects differs from the hidden paragraph's, and mending it never takes
  a change that you haven't got (src/game.stet, src/app.stet). What it then says is only tested.
- A paragraph wins exactly when rain lands on every flower and none lands on the inkwell
  (src/garden.stet).
- With any seed, a page has one more cloud than flowers, and there's a free column between any two
  clouds, and between any two of the pots and the inkwell (src/builder.stet, src/book.stet). That
  they're all on the page, and drawn in those columns, is only tested.
- A page that's opened for the first time is built from the game's seed, and turning the page loses
  no page's words or undo history. Going on after a win leads to the next unsolved page, round the
  end of the book (src/app.stet). That `--seed` sets that seed, and that the builder's random choices
  depend on it, is only tested.
- A page that's won ignores swaps, put-backs and hints, and the arrows don't move its selection. Any
  swap that wins earns the page its star, no page gets one in play without a win, and no star is
  taken away (src/app.stet). That it looks locked is only tested.
- The rules let you quit or change books without a question exactly when the book counts as saved, or
  you have no star and no page has anything to undo, and then no page has a changed word. Asking and
  staying change nothing but the question (src/app.stet, src/game.stet). That q, `>` and `<` go by
  these rules, that only y or Y then goes ahead, and that no other key but Ctrl-C ends the game, is
  only tested.
- Changing books gives you the seed that was asked for, with that seed's puzzles and without the
  rules. Or else it notes that the book is busy, and leaves your game as it was. It saves nothing as it
  opens the book, and each later write is of the open seed's book, to that seed's save
  (src/sitting.stet). Which seed a key asks for, whether it's really busy, and that the stars, words
  and undo steps are the ones in its file, is only tested.
- Unless saving is off, each change to the stars, the open page or a page's moves makes a save due,
  and no other move, edit, hint or turn does (src/app.stet). That it's written before the screen shows
  it, and counts as saved only if that worked, is only tested.
- A save has the book's seed, open page, stars and every page's moves, and its bytes read back the
  same. A book that's resumed from one has just those, on that seed's puzzles. Replaying a page's
  moves gives back exactly its words and undo history (src/save.stet, src/app.stet, src/game.stet).
  That the game never takes its own save for a damaged one is only tested.
- Whatever a save holds, no page has a word from outside its bank or more changes than it states,
  even after undoing (src/game.stet).

**Checked whenever a level is built:** its hidden paragraph keeps to the bank and to the stated
number of changes, and wins. Its opening waters no flower, and no wording wins in fewer changes.
It's proved that no page gets past these checks without meeting them, and that the search for a
shorter way misses none (src/level.stet, src/builder.stet, src/solver.stet).

**Only tested**
- That the builder finds a level at all. It tries until it does, and isn't proved to end. All twelve
  pages are built with a few seeds, and the first five with generated ones.
- That a bank has no word twice and none that's in a blank of the opening, that a page meant to have
  a fork has one, and that the inkwell rules out a wording that would otherwise win.
- All that touches a file: where saves go, which book opens, the lock, `--no-save`, noticing damage and
  setting it aside, and that one book never changes another's save. That includes keeping two windows
  out of one book as they change books, and freeing the one that's left. The real main runs on a
  simulated machine, with races, kills, power cuts and a failing disk (src/storage.tests). The built
  program is timed with 10,000 steps to undo, and changes books in two windows (test/run.stet).
- Which key does what, where the arrows go, and that no key changes a page that's out of sight. One
  test wins all twelve pages by keys.
- The screen. On every page, tests read back the words, the highlight, each mark of the rain, the
  garden, the bank and the status line, and compare them with the game. They also read the foot, and
  the question that q asks, in windows of many sizes. Nothing checks how the colors look.
