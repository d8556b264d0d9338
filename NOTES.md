# Notes

## Open questions for the owner
1. **Where does a plus handicap give strokes back?** SPEC.md's first line says "from the
   hardest-ranked holes", but its rules say "in reverse index order", which starts at stroke index
   18, the easiest hole. The program follows the rules, as golf does: 18, then 17, and so on.
2. **Should a plus handicap give strokes back in a match at all?** The usual custom is that the
   lowest player plays off zero, so that +2 against 5 is seven strokes at indexes 1 to 7, and nothing
   is ever returned. SPEC.md asks for returned strokes, so here the 5 receives at indexes 1 to 5 and
   the +2 gives back at 18 and 17. The difference is still seven. `baseline` in src/matches.stet
   decides this.
3. **Is the allowance taken from the rounded course handicap?** Here it is, so that players can check
   the card by hand. Some associations use the unrounded one, which can move a fourball handicap by a
   stroke.
4. **Can players in one match use different tees?** SPEC.md speaks of "the tee" and "the card's stroke
   index", so the course and tee are picked once for each match, after the players.
5. **Should typing narrow an open menu?** It does, by extra/prompt's rules and not the search's: a
   capital matches only a capital, so `OLD` hides Kingsmoor Old, and `ss` doesn't match `ß`. It also
   takes an answer that was meant for the next question. Someone who types `kings`, Enter, `w`, Enter
   without looking up, meaning the White tee, has chosen Kingsmoor New. A menu with only the arrow keys
   would have neither fault, but would be slower for a long list.

## Rules that must always hold
1. My playing handicap is the one that my index, the tee and the allowance give.
2. Over the eighteen holes, the strokes between me and any other player add up exactly to the
   difference in our playing handicaps.
3. No hole gives me more than one stroke more than any other.
4. My strokes come in stroke-index order. Only a plus handicap gives strokes back, and in reverse
   order.
5. A better player never gets more strokes than I do on any hole.
6. We never play from a tee unless its stroke indexes use each number from 1 to 18 exactly once.
7. Unless I type a whole name, the program never guesses between two courses or tees that both fit.

## Other rules
- An index runs from +54.0 to 54.0, in tenths. A minus sign is refused, since it could mean either.
- A slope runs from 55 to 155, a rating from 40.0 to 110.0, and par from 54 to 108.
- One bad row refuses the whole course file, and each bad tee is listed with its line. Broken CSV, or a
  row with more or fewer cells than the headings, ends the list there.
- The course file is UTF-8. Its columns may come in any order, and other columns and empty rows are
  ignored.
- Names that differ only in case, in invisible characters, or in the kind or number of spaces between
  their words are the same name. A course can't have two tees of one name, nor a match two players. A
  name can't be blank or hold control characters.
- A search ignores case and accents, and a whole name picks that choice even if others contain it.
  Typing in an open menu narrows it, and there a capital matches only a capital.
- If there's only one course or tee to pick from, Enter by itself picks it.
- If several names fit, Tab lists them or fills in the start that they share, but never a whole name.
- In a fourball, everyone's strokes are counted from the same handicap, so the card doesn't record who
  partners whom.
- At a terminal, a bad answer is asked for again. In a pipe, a bad or ambiguous answer stops the
  program, since the lines after it would answer the wrong questions. Earlier cards are still printed.
- Blank lines between matches are skipped.
- Ctrl-D ends the input, in a menu as at a question. Between matches, that's the same as `quit`.
- Nothing is saved. Tab remembers players only until the program ends.
- The exit code is 1 for a bad piped answer or input that ends within a match, 2 for a bad command line
  or course file, 3 if the answers can't be read or a card can't be written, and 130 after Ctrl-C.
