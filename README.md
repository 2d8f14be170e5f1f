# Rain Through the Paragraph

A puzzle for the terminal. Reword a wrapped paragraph so that rain trickles through its spaces,
waters every flower and misses the inkwell.

```
          ▄█▄  ▄█▄                           Changes
           •    ╎                            ●  1 of 1 used
           ╎    ╎
░░The first│drop│fell on a tiny░░░░░         Word bank
░░cat, who╱slept│under a kite░░░░░░░         1 thimble    thing
░░until it│was time for tea.░░░░░░░░         2 slept      deed     used
          ╎                                  3 daydreamed deed     +5
          •
         (@)                                 0 wept       put back -1
         ╲│╱ ▗▄▖
         ▜█▛ INK
▀▀▀▀▀▀▀▀▀▀▀▀▀▀▀▀▀▀▀▀▀▀▀▀▀▀▀▀▀▀▀▀▀▀▀▀
```

## Playing
It needs a UTF-8 terminal of at least 78 by 22.

    stet build -o tmp/rain
    tmp/rain             # twelve pages, from one flower and one change to three and four
    tmp/rain --seed 7    # the same stories with other words, and so other puzzles

A drop falls into the space directly below it, or else the one to its left, or else the one to its
right. If there's none, it soaks in. Each page says how many words you may change.

| Key | What it does |
|-|-|
| arrows | choose an underlined word |
| 1 to 9 | swap it for that word of the bank, if it's of the same kind |
| Space | try the next word that fits |
| 0 or Backspace | put the old word back, which refunds the change |
| u, r | undo, restart the page |
| h | point to a word to change, and the second time, say what to put there |
| Enter | go on after a win |
| n, p | turn to the next or the previous page |
| ?, q | show the rules, quit |

## How sure it is
**Proved**
- A drop moves one line at a time, at most one column sideways, and only through a single space
  between two words. It goes straight down if it can and left at a fork, and stops only where it
  has no way on (src/water.stet).
- Wrapping never loses, splits or reorders a word, or adds a space. Only a lone word can overrun a
  line (src/typeset.stet).
- Each word of the paragraph is its opening word or a bank word of the same kind. No bank word is in
  two places, and the changes never exceed the stated number. A word that fits is never refused
  while a change is left (src/puzzle.stet, src/game.stet).
- A paragraph wins exactly when rain lands on every flower and none lands on the inkwell
  (src/garden.stet).

**Checked whenever a level is built:** its hidden paragraph keeps to the bank and to the stated
number of changes, and wins. It's proved that no level can exist without that (src/level.stet).

**Only tested:** that the builder finds a level at all, that no level can be won in fewer changes,
that its inkwell rules out a wording that would otherwise win, and that lines are filled as far as
they can be. So are the keys, the hints and the screen, and one test wins all twelve pages by keys.
