# Notes

## Open questions
SPEC.md is silent on these, so each has an answer that the owner may want to change.

- **Is the blank after a short line a space?** No. Only the single space between two words carries
  water, and the ragged margin soaks it up. Otherwise every drop could run down the right-hand side.
- **Which way does water go at a fork?** Left.
- **Is the stated number of changes a limit or a target?** A limit. It counts the words that differ
  from the opening paragraph, so trying a word and putting the old one back costs nothing.
- **May a bank word go anywhere?** Only in place of a word of its own kind, such as a creature for a
  creature, so that the paragraph always reads as English. It can be in one place at a time.
- **May the bank offer a word that the story already has?** Yes, if it's one of the fixed words. About
  one seed in 30, such as 40, offers "sat" on page 12, which also says "I sat". Ruling that out would
  change that page for those seeds.
- **Should quitting ask first, or save?** It does neither. One press of q, which is next to 1 and 2,
  drops every star and every page's words.
- **Should a page that's won still offer swaps?** Its bank stays lit and lists "0 put back", but those
  keys do nothing and give no message. It could dim the bank, or let the player go on editing.

## What must always hold
1. Water moves only through spaces, one line at a time, directly or diagonally down.
2. Water always follows the same rule: straight down if it can, else left, else right.
3. Doubled spaces never carry water, and wrapping never loses, splits or reorders a word.
4. No word gets into the paragraph unless it's from the level's bank.
5. I win exactly when every flower is watered and the inkwell is dry.
6. Every level can be solved within its stated number of word changes.

## Other rules
- A drop falls straight down from the last line. A pot or the inkwell catches it in any of its three
  columns. Rain that lands anywhere else does no harm.
- Any wording that wins counts, and not just the hidden one.
- A page opens with no flower watered, and has one more cloud than it has flowers.
- No page can be won in fewer changes than it states.
- Clouds never touch one another, and nor do the pots and the inkwell.
- Placing a bank word that's in use moves it, and its old place gets its opening word back.
- A page that's won ignores swaps and put-backs until it's undone or restarted, and keeps its star
  after that.
- Every page is open from the start, and stays as it was left. Hints are free.
- Turning to a page selects its first underlined word, even if the page was opened before.
- Enter after a win goes to the next unsolved page, round the end of the book, or stays if there's
  none.
- While the window is too small, q quits and the game's other keys do nothing.
- Nothing is saved when the program ends. A seed always gives the same puzzles, and the default is 1.
