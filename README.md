# Rain Through the Paragraph

This is a puzzle for the terminal. Rain falls on a paragraph and trickles down through the spaces
between its words. You swap some of the words for others from a word bank, and each swap rewraps the
lines and sends the rain another way. You win a page when every flower below it is watered and the
inkwell is dry.

## Build it and win a first page
You need the Stet toolchain, and a UTF-8 terminal of at least 78 by 22. In this folder, run:

    stet build -o tmp/rain
    tmp/rain

The first time, the game shows its rules. Press Enter to see page 1, where the word "wept" is
selected. Press Space to swap it for "slept". That moves "until" to the next line and lets the rain
through to the flower, so the page is won:

```
Page 1: First Drops                                * · · · · · · · · · · ·
Seed 1
                ▄█▄  ▄█▄                           Changes
                 ╎    ╎                            ●  1 of 1 used
                 ╎    •
      ░░The first•drop│fell on a tiny░░░░░         Word bank
      ░░cat, who╱slept│under a kite░░░░░░░         1 thimble    thing
      ░░until it│was time for tea.░░░░░░░░         2 slept      deed     used
                ╎                                  3 daydreamed deed
                ╎
               (@)
               ╲│╱ ▗▄▖
               ▜█▛ INK
      ▀▀▀▀▀▀▀▀▀▀▀▀▀▀▀▀▀▀▀▀▀▀▀▀▀▀▀▀▀▀▀▀▀▀▀▀
```

Press Enter to go on to page 2, or q to quit. The game reopens where you left it.

## Playing
A drop falls into the space directly below it, or else the one to its left, or else the one to its
right. If there's none, it soaks in. Each page says how many words you may change. Winning a page earns
its star, and locks it until you undo or restart it.

| Key | What it does |
|-|-|
| arrows | Choose an underlined word. |
| 1 to 9 | Swap it for that word of the bank, if it's of the same kind. |
| Space | Try the next word that fits. |
| 0 or Backspace | Put the old word back, which refunds the change. |
| u, r | Undo a step, or restart the page. |
| h | Point to a word to change, and the second time, say what to put there. |
| Enter | Go on after a win. |
| n, p | Turn to the next or the previous page. |
| >, < | Open the book whose seed is one higher, or one lower. |
| ? | Show the rules. |
| q | Quit. |

A book has twelve pages, which go from one flower and one change to three flowers and four changes.
Each book is named by a number, its seed. Another seed has the same stories with other words, and so
other puzzles. With no options, the game opens the book that was saved last, or else seed 1.

    tmp/rain --seed 7    # Open another book.
    tmp/rain --no-save   # Start afresh for a friend, and don't read or write your saves.

## Saves
The game saves each change before it shows it. Each book has its own save, which holds its stars, its
open page, and every page's words and whole undo history. The selection and messages aren't kept, and
just looking makes no save.

A save is the file `seed-N`, as in `seed-7`, in `$XDG_STATE_HOME/rain`, or else in
`$HOME/.local/state/rain`. The folder is made if it's missing. **Deleting the file starts that book
over.** The folder also has `last`, which names the book that was saved last, and an empty `.lock-N`
for each book that's been opened. The tests use folders of their own, and never touch yours.

- Different books can be open at once, but each in only one window. `>` and `<` free the book that
  you leave, and keep you where you are if the other is open elsewhere.
- A book with a damaged save starts afresh, and says so each time that it opens. Your first change
  sets the file aside as `seed-7.damaged-1`, or the next number that's free.
- If the game can't save, you can still play, and "Not saved" follows the seed, with the reason.
  After a write fails, it tries again at every change and at q, `>` and `<`. If it couldn't use the
  folder or read the save as the book opened, it saves nothing until you open a book again.
- While the game is "Not saved" and you have a star or anything to undo, q, `>` and `<` ask before they
  leave the book, and y confirms.
- If another file takes the save's place while its book is open, even an older copy, that file is left
  alone. The game becomes "Not saved" at your next change, q, `>` or `<`.

## Limits
- Deleting a `.lock-N` file, or the folder, while a game runs can let two windows into one book.
- A save that's a link is neither read nor written. The one exception is that a link to another file in
  the folder of saves is read.
- Ctrl-C and signals can be held up by a page or book that's opening, a slow disk, a stalled terminal
  or, for Ctrl-C, a paste that never ends.

## How sure it is
`stet prove --thorough` checks the proofs, and `stet test --thorough --scripts` runs the tests.

**Proved.** These hold of the game's logic, short of the keys, the screen and the files.
- A drop follows the rule above, and passes only through a single space between two words.
- Wrapping breaks a line only where the next word won't fit, and never loses, splits or reorders a word.
- A paragraph wins exactly when rain lands on every flower and none lands on the inkwell.
- A page has one more cloud than flowers. Clouds never touch, and nor do the pots and the inkwell.
- Every changed word is a bank word of the right kind, in one place only, and you never have more
  changes than the page allows. A word that fits is refused only if you have no change left for it.
- One undo takes back one step, and turning the page loses no words or undo history. Going on after a
  win leads to the next unsolved page, round the end of the book.
- A hint selects a word that differs from the hidden solution, and that you can afford to change.
- A swap that wins earns a star, which play never takes away. A won page ignores swaps, put-backs,
  hints and the arrows.
- A save that the game accepts brings back the same open page, stars, words and undo history.
- The game sets out to save only the open book, and only after finding that it has that book's lock.
  It sets out to replace only a save that it has on record as its own. Opening a book saves nothing.
- Leaving asks first exactly when the game is "Not saved" and you have a star or something to undo.

**Checked whenever a page is built.** No flower starts out watered, and the page can be won in its
stated number of changes and no fewer. It's proved that these checks let no bad page through.

**Only tested**
- That the game doesn't crash or hang, and that it finds a puzzle for each page.
- That a page's garden fits, its bank repeats no word and has none of the opening's underlined ones,
  its inkwell rules out a wording that would otherwise win, and it has a fork if it's meant to.
- What each key does, that none changes a page that's out of sight, what a hint says, and what the
  screen shows. Nothing checks how the colors look.
- All that happens to files: that each change is written in time and to the right file, that a failure
  shows as "Not saved", that the game accepts its own saves, notices damage and leaves other files
  alone, and that the lock keeps other windows out. These tests include races, kills, power cuts and
  a failing disk.
