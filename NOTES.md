# Notes

## Open questions
- Should a save that's a link to another file in the same folder go unread, as other links do? The
  ticket says both that a link is "neither read nor written" and that links stay as they behave today,
  and such a link is read today. So for now it still is, and README.md gives the exception.

## What must always hold
1. Water moves only through spaces, one line at a time, directly or diagonally down.
2. Water always follows the same rule: straight down if it can, else left, else right. So forks go
   left.
3. Doubled spaces never carry water, and wrapping never loses, splits or reorders a word.
4. No word gets into the paragraph unless it's from the level's bank.
5. I win exactly when every flower is watered and the inkwell is dry.
6. Every level can be solved within its stated number of word changes.
7. Apart from Ctrl-C, no single key ends a game in which I have something to lose, and choosing to
   stay changes nothing. I have something to lose only while the game is "Not saved", and I have a
   star or any page has something to undo. So q, `>` and `<` never leave a star or an undo step
   unsaved without asking, unless I deleted the save.
8. A won page offers no swap, put-back or hint.
9. However the game ends, a book reopens exactly as it stood at one moment, no earlier than its last
   screen without "Not saved", unless its save has been deleted or replaced since.
10. Whatever a save holds, no page ever has a word from outside its bank or more changes than it
    states, even after undoing.
11. Playing one book never changes another's save.
12. The game never replaces a save unless it's what the game last read or wrote there, or has since
    tried to write. A damaged one is kept unchanged.
13. After `>` or `<`, every puzzle, word, star and undo step that I see belongs to the seed under the
    title, and my changes go into that book's save alone.
14. Changing books never lets two windows into one save.

## Other rules
- The margin isn't a space. Only the single space between two words carries water, and the blank
  after a short line soaks it up.
- The stated number of changes is a limit on the words that differ from the opening paragraph, so
  trying a word and putting the old one back costs nothing.
- A bank word replaces only a word of its own kind, and is in one place at a time.
- The bank may offer a word that's also a fixed word of the story, as "sat" is on page 12 of seed 40.
- Without color, nothing marks the letter where a drop soaks in.
- A drop falls straight down from the last line. A pot or the inkwell catches it in any of its three
  columns. Rain that lands anywhere else does no harm.
- Any wording that wins counts, and not just the hidden one.
- A page opens with no flower watered, and has one more cloud than it has flowers.
- No page can be won in fewer changes than it states.
- Clouds never touch one another, and nor do the pots and the inkwell.
- Placing a bank word that's in use moves it, and its old place gets its opening word back.
- While a page's paragraph wins, it ignores the arrows, swaps, put-backs and hints. Its whole bank is
  dim, with "used" but no letter counts and no "put back" line. Its foot says that it's won, and
  leaves out "h hint". Once u or r makes it stop winning, it plays as usual, and keeps its star.
- Every page is open from the start, and stays as it was left. Hints are free.
- Turning to a page selects its first underlined word, even if the page was opened before.
- Enter after a win goes to the next unsolved page, round the end of the book, or stays if there's
  none.
- While the window is too small, q works as usual and the game's other keys do nothing.
- On any page, won or not, `>` opens the book whose seed is one higher, and `<` the one that's one
  lower. Seed 0 comes after the largest. They do nothing on the rules.
- A book that `>` or `<` opens is as `--seed` would open it at that moment, but always skips the rules.
  Opening it saves nothing, and doesn't make it the one that was saved last. The book that was left is
  free for another window at once, even while the next is still opening.
- If the book that `>` or `<` asks for is open in another window, I stay where I am and nothing is
  asked. The game doesn't wait for that window, so refusals keep up with a key that's held. The status
  line says "Seed 2 is already open in another window.", even on a won page. Any key takes that away,
  unless the window is too small, and also does what it usually does. A message that it covered is
  still there.
- With something to lose, `>` and `<` ask "Change books and lose your progress?". The other book isn't
  read or held until the answer, so another window may get to it first.
- A question takes the place of a page's status line, of the last line of the rules, or of "The window
  is too small". In a narrow window it wraps, and as much shows as fits.
- At a question, y or Y quits with status 0, or changes books. Any other key, even q, `>` or `<`, only
  takes the question away. Resizing, pasting and Ctrl-Z, which still suspends, leave it up.
- Ctrl-C and signals end the game without asking, even while a question is up.
- Every seed keeps its puzzles, from one version to the next.
- A key that changes the stars, the open page or a page's words is saved before the screen shows it.
  No other key writes anything, except that q, `>` and `<` try a failed save again. Ctrl-C and y
  don't.
- A book with a save skips the rules, and opens with its page's first underlined word selected.
- The line under a page's title has the seed, and then any "Not saved" and its reason. The rules and
  "The window is too small" show neither, and don't count as screens for rule 9.
- A save is damaged if it's empty, cut short, garbled or another seed's, or holds what no play could
  lead to. Its book opens afresh on page 1, skipping the rules, and gives the message each time. The
  first change sets the file aside, unless another has taken its place, and saves. If it can't be set
  aside, that counts as a write that fails.
- The message about a damaged save goes at an arrow, a page turn, a hint or any key that edits, even
  one that changes nothing.
- If the folder can't be used as a book opens, or its save can't be read, the book starts afresh, with
  the rules if it's the run's first. Nothing is saved while it stays open. That's decided again each
  time that a book opens.
- A folder that opens, but turns out to take no writes, counts as a later write that fails.
- If a book's save or its folder is deleted while the book is open, the next change saves it all
  again. Until then, leaving asks nothing and writes nothing.
- If something else takes the save's place, the game notices at the next change, q, `>` or `<`, even
  one that's refused, and that counts as a write that fails. Any older copy that differs from what
  the game last saved is something else. A book that opened afresh and hasn't been changed has
  nothing to try again, so it still gets no save.
- If deleting a lock has let two windows into one book, then once one has saved, the other is "Not
  saved" at its next change, q, `>` or `<`.
- Without `--seed`, the book that was saved last opens even if its file has been deleted, and so
  starts over. If it's open in another window, the game says so, and doesn't pick another.
- `--no-save` lasts for the whole run. Each book opens afresh, even one that was played earlier in the
  run, and the game neither keeps anyone out of a book nor is kept out.
