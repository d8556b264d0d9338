# Notes

## Open questions
1. **Should typing in an open menu also take `'`, `‘` and `’` as the same?** They're to be the same
   wherever names are searched, but typing in a menu is to stay as it is, and it has. So typing `Anne's`
   in a menu of St Anne’s and St Anne's Old leaves only the Old, as the menu shows before Enter.
   Changing that means replacing the library's menu, or showing names in it with straight apostrophes.

## Rules that must always hold
1. My playing handicap is the one that my index, my own tee, the allowance and the difference in par
   give.
2. Over the eighteen holes, the strokes between me and any other player add up exactly to the
   difference in our playing handicaps.
3. No hole gives me more than one stroke more than any other. On every card, the strokes between me and
   any other player, counting those given back, differ by at most one from hole to hole.
4. My strokes come in the order of the match's one list of stroke indexes, or on a card made with
   `each`, of my own tee's. Only a plus playing handicap gives strokes back, and in reverse order.
5. Whatever our tees, a player with a lower playing handicap never gets more strokes than I do on any
   hole. On my own tee, nor does one with a better index.
6. We never play from a tee unless its stroke indexes use each number from 1 to 18 exactly once.
7. Unless I type a whole name, the program never guesses between two courses or tees that both fit.
8. With the same tees and stroke indexes, the order in which we were entered never changes anyone's
   strokes.
9. If the tees in play have different stroke indexes, the program never chooses between them for the
   secretary.
10. Whichever list is used, my playing handicap and my total of strokes are the same.
11. Whatever our names, my numbers and dots are shown in their own columns.
12. Tab only ever adds to the end of an index that I'm typing.

## Other rules
- An index runs from +54.0 to 54.0, in tenths. A minus sign is refused, since it could mean either.
- A slope runs from 55 to 155, a rating from 40.0 to 110.0, and par from 54 to 108.
- One bad row refuses the whole course file, and each bad tee is listed with its line. Broken CSV, or a
  row with more or fewer cells than the headings, ends the list there.
- The course file is UTF-8. Its columns may come in any order, and other columns and empty rows are
  ignored.
- Names that differ only in case, in invisible characters, in their apostrophes (`'`, `‘` or `’`), or in
  the kind or number of spaces between their words are the same name. A course can't have two tees of
  one name, nor a match two players. Cards print names as they were written.
- A name can't hold control characters, or have nothing but combining accents and blanks.
- On a card, a name with any right-to-left text, Arabic digits included, has invisible marks of
  direction around it: U+200E and U+2068 before, and U+2069 and U+200E after. No other name has any.
- A search ignores case, accents and the kind of apostrophe, and a whole name picks that choice even if
  others contain it. Typing in an open menu narrows it, and there a capital matches only a capital, and
  an apostrophe only its own kind.
- If there's only one course or tee to pick from, Enter by itself picks it.
- If several names fit, Tab lists them or fills in the start that they share, but never a whole name.
- `each` is only understood whole, and only at the two questions that offer it. Tab and the menu list
  just the tees. There it doesn't search, so neither Enter nor Tab takes it for a tee such as Beach. In
  an open menu, or at a course with one tee, it's searched for like any other answer.
- `Stroke indexes from` offers each tee in play once, in the order first picked, and searches no
  others. So with Red and Winter Yellow in play, `yellow` picks Winter Yellow.
- If `each` would break rule 5, the refusal names the first hole where it would, and two players. On a
  hole, giving back fewer strokes counts as getting more. If it would break only rule 3, the refusal
  names the first such pair of players, and the first holes on which the later one is best and worst off.
- A card made with `each` has a row of stroke indexes for every tee in play, even two with one list.
- Two tees with the same rating, slope and par are still two tees, and get the card for mixed tees.
- In a fourball, everyone's strokes are counted from the same handicap, so the card doesn't record who
  partners whom.
- At a terminal, a bad answer is asked for again. In a pipe, a bad or ambiguous answer stops the
  program, since the lines after it would answer the wrong questions. Earlier cards are still printed.
- Blank lines between matches are skipped.
- Without a menu, only `q`, `qu`, `qui` or `quit` quits, in any case and with any spaces around it.
- Ctrl-D ends the input, in a menu as at a question. Between matches, that's the same as `quit`.
- Nothing is saved. Tab remembers players only until the program ends.
- The exit code is 1 for a bad piped answer or input that ends within a match, 2 for a bad command line
  or course file, 3 if the answers can't be read or a card can't be written, and 130 after Ctrl-C.
