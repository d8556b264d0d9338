# Reviews

## 2027-01-07, at 5d5bcf6
**No bug found.**

Tried on the built program:
- About 28,000 random singles and fourballs, against a model written for this review: one tee, mixed
  tees and `each`, plus handicaps, and the ends of every range. Every handicap, dot and subtotal agreed,
  and so did 291 refusals of `each`.
- Oddly written indexes and ratings, and names that are long, accented, in other scripts or inside one
  another.
- Course files with a byte order mark, CRLF, stray quotes or another encoding, and ones cut short,
  doubled, reached through a link or replaced during a run. The program piped into itself, and a full
  disk for the cards.
- A real terminal: Tab, menus, pasted lines, Ctrl-C, Ctrl-D, redirected output and a tiny window.
- 300 matches on a file of 40,000 courses with five tees each, which took 4 seconds.

### For the owner to decide
These look deliberate, but could hurt a user. The first two use the sample courses.

1. **`each` is refused in many fourballs** (question 1 in NOTES.md), though the ticket names no
   exception. `fourball Ann 11.0 Bob 10.0 Cy 10.0 Di 18.0 heath each red yellow white red each` prints
   no card, and in a pipe it also stops the matches after it. With two on Red, two on White and indexes
   from 5 to 28, 189 of 1,000 random fourballs were refused.
2. **With `each`, the strokes between two players can be uneven, even in singles** (question 2 in
   NOTES.md). `singles Ann +2.0 Bob 13.5 heath each red white each` puts them 17 apart. Bob is two
   strokes better off on hole 11, where he receives and Ann gives back, and gets nothing on holes 6 and
   15. SPEC.md's "no hole gets more than one stroke more than any other" holds only for each player's
   own row. Likewise, in item 1 with Cy's index 11.0, Ann and Cy both play off 12, but Cy has a stroke
   on her at holes 2 and 16, and she has one on him at 7 and 14. Neither card warns of it.
3. **A name that isn't in the file can pick another without a question.** The search takes the typed
   letters in order, with any gaps. At a course with the tees Yellow and Forward Tee Gold, `red` picks
   Forward Tee Gold. With the courses St Anne’s (a curly apostrophe) and St Anne's Old, typing
   `St Anne's` picks the Old. The card's heading does name what was picked.
