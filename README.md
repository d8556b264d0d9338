# Match Play Stroke Allocator

This program helps a golf club's match secretary set up singles and fourball matches. It turns each
player's handicap index into a playing handicap for the tee that they play, and prints a card that
shows who gets a stroke on which hole.

## Your first card
Build the program, and give it the sample courses and the answers for one match. Here Ann, a +2.3,
plays Bob, a 17, from the White tee at Heatherdown Links:

    stet release -o out/strokes
    printf '%s\n' singles Ann +2.3 Bob 17 heath white | out/strokes courses.csv

The card begins like this, and goes on with the back nine:

    Singles at Heatherdown Links, White tee
    Rating 72.4, slope 131, par 72, allowance 100%

    Player  Index  Course  Playing  Strokes
    Ann      +2.3      +2       +2  gives back 2
    Bob      17.0      20       20  receives 20

    ┌──────────────┬────┬────┬────┬────┬────┬────┬────┬────┬────┬─────┐
    │ Hole         │  1 │  2 │  3 │  4 │  5 │  6 │  7 │  8 │  9 │ Out │
    ├──────────────┼────┼────┼────┼────┼────┼────┼────┼────┼────┼─────┤
    │ Stroke index │  7 │  3 │ 15 │  1 │ 11 │ 17 │  5 │ 13 │  9 │     │
    ├──────────────┼────┼────┼────┼────┼────┼────┼────┼────┼────┼─────┤
    │ Ann          │    │    │    │    │    │  + │    │    │    │  +1 │
    ├──────────────┼────┼────┼────┼────┼────┼────┼────┼────┼────┼─────┤
    │ Bob          │  • │  • │  • │ •• │  • │  • │  • │  • │  • │  10 │
    └──────────────┴────┴────┴────┴────┴────┴────┴────┴────┴────┴─────┘

Take one off your score for each `•`, and add one for each `+`. Names in Arabic, Hebrew and other
right-to-left scripts read in their own direction, and the rest of the card stays in its columns.

## Answering at a terminal
Without the pipe, the program asks you one question at a time:

    out/strokes courses.csv

It asks for the kind of match, each player's name and index (`12.4`, or `+2.3` for a plus handicap),
and then the course and tee. After the card it asks for the next match, until you type `quit` or Ctrl-D.

A few letters of a course or tee are enough. If several names fit, a menu opens, and Enter by itself
lists them all. The search takes your letters in order, but allows gaps between them. So at a course
with no Red tee, `red` may pick Forward Tee Gold without asking. The card's heading names what was
picked.

Tab completes courses, tees, and players from earlier matches. It also completes a player's last index,
if that starts with what you've typed.

## Saving the cards
Questions go to standard error and cards to standard output, so `> cards.txt` saves the cards for
printing. To see them too, use `| tee cards.txt`. While the cards go to another program like that,
the questions are plain, with no Tab or menus, and the question about the next match comes just above
each card. Answer it once the card has appeared, or press Enter to see it again.

## Mixed tees
At a course with two or more tees, answer the tee question with the whole word `each`, and it asks for
each player's tee. If the course has a tee named Each, the word picks that tee, so rename it to play
mixed matches there.

If the tees in play have different lists of stroke indexes, it asks `Stroke indexes from (or each)`.
Name one of those tees, and its list serves the whole match. Here Ann plays Red, Bob plays White, and
the list is Red's:

    printf '%s\n' singles Ann 14.0 Bob 10.0 heath each red white red | out/strokes courses.csv

The card begins like this, and its grid shows Red's stroke indexes:

    Singles at Heatherdown Links, mixed tees
    Red tee: rating 73.0, slope 128, par 73
    White tee: rating 72.4, slope 131, par 72
    Allowance 100%, stroke indexes from Red

    Player  Tee    Index  Course  For par  Playing  Strokes
    Ann     Red     14.0      16        1       17  receives 5
    Bob     White   10.0      12        0       12  none

If the lists are all the same, the card names the first player's tee as their source. If everyone
picks the same tee, it's the usual card for that tee.

### Each player by their own tee's stroke indexes
Answer `Stroke indexes from` with the whole word `each`, and everyone takes strokes where their own
tee's card puts them. Playing handicaps and totals don't change.

    printf '%s\n' singles Ann 14.0 Bob 10.0 heath each red white each | out/strokes courses.csv

The heading then ends `stroke indexes from each tee`, and both nines have a row for each tee in play:

    ┌─────────────┬────┬────┬────┬────┬────┬────┬────┬────┬────┬─────┐
    │ Hole        │  1 │  2 │  3 │  4 │  5 │  6 │  7 │  8 │  9 │ Out │
    ├─────────────┼────┼────┼────┼────┼────┼────┼────┼────┼────┼─────┤
    │ Red index   │  5 │  9 │ 17 │  1 │  7 │ 15 │  3 │ 13 │ 11 │     │
    ├─────────────┼────┼────┼────┼────┼────┼────┼────┼────┼────┼─────┤
    │ White index │  7 │  3 │ 15 │  1 │ 11 │ 17 │  5 │ 13 │  9 │     │
    ├─────────────┼────┼────┼────┼────┼────┼────┼────┼────┼────┼─────┤
    │ Ann         │  • │    │    │  • │    │    │  • │    │    │   3 │
    ├─────────────┼────┼────┼────┼────┼────┼────┼────┼────┼────┼─────┤
    │ Bob         │    │    │    │    │    │    │    │    │    │   0 │
    └─────────────┴────┴────┴────┴────┴────┴────┴────┴────┴────┴─────┘

Two lists can make the strokes between two players uneven. If they would differ by more than one
between two holes, counting those given back, `each` is refused, and you name one tee instead:

    With each, Bob would be two strokes better off against Ann on hole 11 than on hole 6. Name one tee.

In a fourball, they can even give a player more strokes on a hole than someone with a higher playing
handicap. Then the refusal says that:

    With each, Cy would get more strokes than Ann on hole 2, off a lower handicap. Name one tee.

At a terminal the question is asked again. In a pipe there's no card, and the exit code is 1.

## The course file
The file is CSV, with a row for each tee and the stroke indexes of holes 1 to 18 in one cell. Other
columns and empty rows are ignored. The courses in courses.csv are made up, so replace them with your
own.

    course,tee,rating,slope,par,stroke indexes
    Heatherdown Links,White,72.4,131,72,7 3 15 1 11 17 5 13 9 8 16 2 12 6 18 4 14 10

## How strokes are worked out
- The course handicap is index × slope / 113 + rating − par, from the player's own tee, rounded.
- The allowance is 100% of that in singles and 90% in a fourball, rounded. Halves go up, which is toward
  scratch for a plus handicap.
- A player then gets a stroke for each one by which their tee's par is above the lowest par in play.
  That gives the playing handicap, so a +1 who gets three for par plays off 2.
- Everyone receives the difference from the lowest playing handicap, starting at stroke index 1.
- If the lowest is a plus handicap, the match is played off scratch, and plus handicaps give strokes
  back, starting at stroke index 18. If everyone is plus, it's played off the one nearest scratch.

## What's proved, and what's tested
The arithmetic of handicaps and strokes is proved, and so is the way that an answer leads to a course,
a tee and a list of stroke indexes. Reading your input and printing the card are only tested. To check
it all, run `stet prove --thorough` and `stet test --thorough --scripts`.

### The handicaps and strokes are proved
These proofs hold for any players and tees within the ranges in NOTES.md. As the program runs, it checks
that each number is in its range, and that a match has two or four players to suit its format.

Working out a match never crashes. Course handicaps, strokes for par and playing handicaps follow the
formulas above, for each player's own tee, and the match is played off the handicap that's given there.
That the allowances are 100% and 90% is only tested.

The strokes between any two players, counting those given back, add up exactly to the difference in
their playing handicaps. Nobody receives or gives back more than their own playing handicap. Whichever
list of stroke indexes is used, a player's playing handicap and total are the same. With the same tees
and list, the order of the players never changes anyone's strokes.

Strokes are received in the order of the match's list, or with `each`, of the player's own tee's. Only
a plus playing handicap gives any back, and in reverse order. A list is accepted exactly when it uses
each number from 1 to 18 once, and no tee can exist without such a list.

On a player's row, no hole has more than one stroke more than another, and the strokes between any two
players are as evenly spread. A lower playing handicap never gets more strokes on a hole than a higher
one, whatever their tees. On the same tee, a better index never gets more than a worse one.

With `each`, two of those rules hold only because they're checked every time, and no card is made if one
fails: that the strokes between two players are even, and that in a fourball a lower playing handicap
never gets more. It's proved that `each` is refused only if the strokes would be uneven.

### What an answer picks is proved
These proofs hold for any names and any answer.

A course or tee is picked only if its whole name was entered, the search found no other, or it was
chosen in a menu. If the search finds just one name, it's picked without a menu, and a menu is given
every name that the search found and no other. Where `each` is offered, the whole word is always
understood unless a tee has that name, and no other answer is taken for it.

A card is made for the course that was picked, and each player's tee is one that was picked at that
course, for everyone or for that player. If the tees in play have one list of stroke indexes, it's used
and nothing is asked. If not, the list is that of the tee that was picked from among them, or each
player's own if the answer was `each`.

An earlier index is offered to Tab only if it adds to the end of what's typed. That the index question
uses this rule, and what the line editor then does, are only tested.

### The rest is only tested
No proof covers reading the course file or a typed index, wording the questions, or printing the card.
Nor is it proved that the search finds the right names, that the same name is always recognized, or
that typing and the menus work.

Whole runs on generated course files are compared with cards that are worked out a second, slower way,
with one tee, with mixed tees and with each tee's stroke indexes. That checks that the card is for what
was entered, and lists each tee once. Every name, number and mark on generated cards is read back, and
a model of Unicode's rules checks that right-to-left names move nothing else.

The search is compared with a plain version, on generated names. Every space, apostrophe, accent and
invisible character is tried against the rules for names in NOTES.md. Generated course files have other
columns and empty rows put anywhere in them.

Bad files and answers, Tab, the menus, Ctrl-C, Ctrl-D and the exit codes are tried on examples, with a
simulated terminal for the keys. A real terminal is used to check that a card that's piped to another
program reaches the screen whole. The built program is also given thousands of matches, courses and
tees, which take only seconds.
