# Notes

## Rules that must always hold
1. My playing handicap is the one that my index, my own tee, the allowance and the difference in par
   give.
2. Over the eighteen holes, the strokes between me and any other player add up exactly to the
   difference in our playing handicaps.
3. No hole gives me more than one stroke more than any other. On every card, the strokes between me and
   any other player, counting those given back, differ by at most one from hole to hole.
4. My strokes come in the order of the match's one list of stroke indexes, or on a card made with
   `each`, of my own tee's. Only a plus playing handicap gives strokes back, and in reverse order.
5. Whatever our tees, a player with a lower playing handicap never gets more strokes than I do on any
   hole. On my own tee, nor does one with a better index.
6. We never play from a tee unless its stroke indexes use each number from 1 to 18 exactly once.
7. Unless I type a whole name, the program never guesses between two courses or tees that both fit.
8. With the same tees and stroke indexes, the order in which we were entered never changes anyone's
   strokes.
9. If the tees in play have different stroke indexes, the program never chooses between them for the
   secretary.
10. Whichever list is used, my playing handicap and my total of strokes are the same.
11. Whatever our names, my numbers and dots are shown in their own columns.
12. Tab only ever adds to the end of an index that I'm typing.

## Other rules
- **Numbers.** An index runs from +54.0 to 54.0, in tenths. A minus sign is refused, since it could mean
  either. A slope runs from 55 to 155, a rating from 40.0 to 110.0, and par from 54 to 108.
- **The course file** is UTF-8, and its columns may come in any order. One bad row refuses the whole
  file, and each bad tee is listed with its line. Broken CSV, or a row with more or fewer cells than the
  headings, ends the list there.
- **Names** are the same if they differ only in case, in invisible characters, in their apostrophes
  (`'`, `‘` or `’`), or in the kind or number of spaces between their words. A course can't have two
  tees of one name, nor a match two players. A name can't hold control characters, or have nothing but
  combining accents and blanks. A card prints a name as it was written. Only a name with right-to-left
  text, Arabic digits included, gets marks of direction: U+200E and U+2068 before it, and U+2069 and
  U+200E after.
- **A search** ignores case, accents and the kind of apostrophe, and a whole name picks that choice even
  if others contain it. If there's only one course or tee, Enter by itself picks it. Typing in an open
  menu narrows it, and there a capital matches only a capital, and an apostrophe only its own kind.
- **Tab** lists the names that fit or fills in the start that they share, but never a whole name while
  others fit too. It remembers players only until the program ends, since nothing is saved.
- **The word `each`** isn't searched for at the two questions that offer it, so neither Enter nor Tab
  takes it for a tee such as Beach, and Tab and the menu list just the tees. Anywhere else, such as in
  an open menu or at a course with one tee, it's searched for like any other answer.
- **A refusal of `each`** for rule 5 names the first hole where the rule would be broken, and two
  players. On a hole, giving back fewer strokes counts as getting more. A refusal for rule 3 alone names
  the first such pair of players, and the first holes on which the later one is best and worst off.
- **The tees in play** are told apart by name. Two with the same rating, slope and par still get the
  card for mixed tees, and two with one list still get a row each on a card made with `each`.
  `Stroke indexes from` offers each once, in the order first picked, and searches no others. So with Red
  and Winter Yellow in play, `yellow` picks Winter Yellow.
- **In a fourball,** everyone's strokes are counted from the same handicap, so the card doesn't record
  who partners whom.
- **A bad answer** is asked for again at a terminal. In a pipe, a bad or ambiguous answer stops the
  program, since the lines after it would answer the wrong questions. Earlier cards are still printed.
- **Between matches,** blank lines are skipped. Without a menu, only `q`, `qu`, `qui` or `quit` quits,
  in any case and with any spaces around it.
- **Ctrl-D** ends the input, in a menu as at a question.
- **The exit code** is 1 for a bad piped answer or input that ends within a match, 2 for a bad command
  line or course file, 3 if the answers can't be read or a card can't be written, and 130 after Ctrl-C.
