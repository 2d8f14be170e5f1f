# Notes

## What must always hold
1. Water moves one line at a time, and only through a single space between two words, so never
   through doubled spaces, the margin or the blank after a short line. It goes straight down if it
   can, else left, else right.
2. Wrapping never loses, splits or reorders a word.
3. No page ever has a word from outside its bank, or more changes than it states, whatever a save
   holds and even after undoing.
4. I win exactly when every flower is watered and the inkwell is dry, by any wording.
5. Every level can be solved within its stated number of word changes.
6. A won page offers no swap, put-back or hint.
7. Apart from Ctrl-C, no single key ends a game in which I have something to lose, and choosing to
   stay changes nothing. I have something to lose only while the game is "Not saved", and I have a
   star or any page has something to undo. So q, `>` and `<` never leave a star or an undo step
   unsaved without asking, unless I deleted the save.
8. However the game ends, a book reopens exactly as it stood at one moment, no earlier than the last
   screen that showed a page without "Not saved", unless its save has been deleted or replaced since.
   A save has only moves, so every seed has to keep its puzzles from one version to the next.
9. The game never replaces a save unless it's what the game last read or wrote there, or has since
   tried to write. A damaged one is kept unchanged.
10. Every puzzle, word, star and undo step that I see belongs to the seed under the title, and my
    changes go into that book's save alone.
11. Changing books never lets two windows into one save.

## Other rules
Pages
- A drop falls straight down from the last line. A pot or the inkwell catches it in any of its three
  columns, and rain that lands anywhere else does no harm.
- Without color, nothing marks the letter where a drop soaks in.
- A page's changes are the words that differ from its opening paragraph. Hints are free.
- Placing a bank word that's in use moves it, and its old place gets its opening word back.
- The bank may offer a word that's also a fixed word of the story, as "sat" is on page 12 of seed 40.
- A won page's whole bank is dim, with "used" but no letter counts and no "put back" line. Its foot
  says that it's won, and leaves out "h hint". Enter stays on it if no other page is unsolved.
- Every page can be turned to from the start. Whenever a page or a book opens, its first underlined
  word is selected.

Keys and questions
- While the window is too small, the game's keys do nothing, except for q and the answer to a question.
- `>` and `<` work on any page, won or not, but not on the rules. Seed 0 comes after the largest.
- A question takes the place of a page's status line, of the last line of the rules, or of "The window
  is too small". In a narrow window it wraps, and as much shows as fits.
- At a question, y or Y quits with status 0, or changes books. Any other key, even q, `>` or `<`, only
  takes the question away. Resizing, pasting and Ctrl-Z, which still suspends, leave it up.
- Ctrl-C and signals end the game without asking, even while a question is up.

Opening a book
- The run's first book opens on the rules if it has no save, or if it opens as "Not saved". Any other
  book skips them, even if its save is damaged. Apart from that, a book that `>` or `<` opens is as
  `--seed` would open it at that moment.
- Without `--seed`, the book that was saved last opens, even if its file has been deleted. If it's open
  in another window, the game says so, and doesn't pick another. Opening a book doesn't make it the
  last that was saved.
- The book that I leave is free for another window at once, even while the next is still opening.
- With something to lose, `>` and `<` ask "Change books and lose your progress?". The other book isn't
  read or held until the answer, so another window may get to it first.
- A book that's open in another window is refused with no question and no wait, so refusals keep up
  with a key that's held. The status line says "Seed 2 is already open in another window.", even on a
  won page. Any key takes that away, unless the window is too small, and also does what it usually
  does. A message that it covered is still there.
- If the folder can't be used as a book opens, or its save can't be read, the book starts afresh.
- `--no-save` lasts for the whole run. Each book opens afresh, even one that was played earlier in the
  run, and the game neither keeps anyone out of a book nor is kept out.

Saving
- A key writes only if it changes the stars, the open page or a page's words, or if it's q, `>` or `<`
  and tries a failed write again. Ctrl-C and y never write.
- Only a page shows the seed and "Not saved". The rules and "The window is too small" show neither.
- Each of these counts as a write that fails: a folder that opens but takes no writes, a damaged save
  that can't be set aside, and finding something else in the save's place, even at a `>` or `<` that's
  refused. But a book that opened afresh and hasn't been changed has nothing to try again, so it still
  gets no save.
- A save is damaged if it's empty, cut short, garbled or another seed's, or holds what no play could
  lead to. The message about it goes at an arrow, a page turn, a hint or any key that edits, even one
  that changes nothing.
- If a book's save or its folder is deleted while the book is open, the next change saves it all
  again. Until then, leaving asks nothing and writes nothing.
- If deleting a lock has let two windows into one book, then once one has saved, the other finds that
  something else is in the save's place.
