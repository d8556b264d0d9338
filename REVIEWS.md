# Reviews

## 2027-01-07, at 5d5bcf6
**No bug found.**

Tried on the built program:
- About 28,000 random singles and fourballs, against a model written for this review: one tee, mixed
  tees and `each`, plus handicaps, and the ends of every range. Every handicap, dot and subtotal agreed,
  and so did 291 refusals of `each`.
- Oddly written indexes and ratings, and names that are long, accented, in other scripts or inside one
  another.
- Course files with a byte order mark, CRLF, stray quotes or another encoding, and ones cut short,
  doubled, reached through a link or replaced during a run. The program piped into itself, and a full
  disk for the cards.
- A real terminal: Tab, menus, pasted lines, Ctrl-C, Ctrl-D, redirected output and a tiny window.
- 300 matches on a file of 40,000 courses with five tees each, which took 4 seconds.

### For the owner to decide
These look deliberate, but could hurt a user. The first two use the sample courses.

1. **`each` is refused in many fourballs** (question 1 in NOTES.md), though the ticket names no
   exception. `fourball Ann 11.0 Bob 10.0 Cy 10.0 Di 18.0 heath each red yellow white red each` prints
   no card, and in a pipe it also stops the matches after it. With two on Red, two on White and indexes
   from 5 to 28, 189 of 1,000 random fourballs were refused.
2. **With `each`, the strokes between two players can be uneven, even in singles** (question 2 in
   NOTES.md). `singles Ann +2.0 Bob 13.5 heath each red white each` puts them 17 apart. Bob is two
   strokes better off on hole 11, where he receives and Ann gives back, and gets nothing on holes 6 and
   15. SPEC.md's "no hole gets more than one stroke more than any other" holds only for each player's
   own row. Likewise, in item 1 with Cy's index 11.0, Ann and Cy both play off 12, but Cy has a stroke
   on her at holes 2 and 16, and she has one on him at 7 and 14. Neither card warns of it.
3. **A name that isn't in the file can pick another without a question.** The search takes the typed
   letters in order, with any gaps. At a course with the tees Yellow and Forward Tee Gold, `red` picks
   Forward Tee Gold. With the courses St Anne’s (a curly apostrophe) and St Anne's Old, typing
   `St Anne's` picks the Old. The card's heading does name what was picked.

## 2027-01-07, at 6542564
**Two bugs found,** both in how the card looks to its reader. No wrong handicap or total was seen.

Tried on the built program, where the last review didn't look:
- Cards as an editor or a printer lays them out (Pango and FriBidi), and not just their bytes.
- At a terminal (tmux): cards piped to another program, standard error redirected, `TERM=dumb`, Ctrl-Z,
  a resize in a menu, and line editing. Closing the window or killing the program lost no finished card.
- Tab on names that share a start, on earlier players and on indexes. Menus with tees such as Blue/White
  beside White, with very long names, and with 40,000 courses.
- Searches in Turkish, Greek, Polish, Vietnamese, Korean and other scripts, and with punctuation.
- Course files with semicolons, tabs, bare CRs, cells of two lines, no-break spaces and huge numbers.
  Piped answers with byte order marks, NULs or UTF-16, and each standard stream closed.

### Bugs
Both use the sample courses.

1. **A player with an Arabic or Hebrew name is shown with dots under the wrong holes.**

       printf '%s\n' singles سارة 14.0 Bob 10.0 heath white | tmp/main courses.csv > cards.txt

   - Right answer: she receives 5, so her dots belong under holes 2, 4, 7, 12 and 16, which have stroke
     indexes 1 to 5. SPEC.md has the printed card show every player's dots "so no one argues", and
     README.md says that `> cards.txt` saves it for printing.
   - What happened: the name is accepted, and the exit code is 0. Drawn by Pango, in a monospace font
     and left-to-right lines, her rows come out mirrored while the `Hole` rows don't. Her dots stand
     under holes **1, 4, 6, 10 and 14**, her subtotals are in the name column, and her name is under
     `Out` and `In`. Her line of handicaps is reversed too. FriBidi mirrors the rows in the same way,
     here and for the name שרה. Its front nine, with XXXX for the name:

         │ Hole         │  1 │  2 │  3 │  4 │  5 │  6 │  7 │  8 │  9 │ Out │
         │ 3   │    │    │ •  │    │    │ •  │    │ •  │    │         XXXX │

   - The file's bytes are in the right order, so this shows only in a viewer that follows Unicode's rules
     for right-to-left text. Typing a left-to-right mark (U+200E) after the name is refused. On a mixed
     card, a tee named אדום likewise reverses its player's numbers, so 17 comes before 14.0.
2. **With `| tee`, the card on the screen is usually unreadable.** At a terminal, run
   `tmp/main courses.csv | tee cards.txt`, to see the cards and save them too, and type `singles`, `Ann`,
   `14.0`, `Bob`, `10.0`, `heath` and `white`.
   - Right answer: the screen shows the same card as without `| tee`. README.md says that cards go to
     standard output and questions to standard error, and the secretary has to be able to read the card.
   - What happened: each line starts in the column where the last one ended, and wraps, so no dot is
     under its hole. That was so in 15 of 20 runs in an 80-column tmux, 16 of 20 with `| cat`, and none
     of 20 with no pipe. cards.txt was right every time.

         Singles at Heatherdown Links, White tee
                                                Rating 72.4, slope 131, par 72, allowance
          100%

### For the owner to decide
The last review's three points are still open. In these two, the changed answer is on the screen before
Enter is pressed, but is easily missed.

1. **Tab can replace a complete index with the player's old one.** If Ann was 14.0 in an earlier match,
   typing `4.0` and Tab gives `14.0`. If she was +2.3, `2.3` and Tab gives `+2.3`.
2. **Tab and the menu do search for `each`.** At a course with the tees Beach and White, `each` and Tab
   at the tee question gives `Beach`, and typing `each` in the open menu leaves Beach selected. Only
   `each` and Enter, at the question itself, asks for each player's tee.
