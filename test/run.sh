#!/bin/sh
# Runs the built program, $PROGRAM, on a large course file and a long list of matches.
set -eu

awk 'BEGIN {
  print "course,tee,rating,slope,par,stroke indexes"
  for (course = 10000; course < 12000; course++)
    for (tee = 1; tee <= 5; tee++)
      print "Course " course ",Tee " tee ",72.4,131,72,7 3 15 1 11 17 5 13 9 8 16 2 12 6 18 4 14 10"
}' > courses.csv

awk 'BEGIN {
  for (course = 10000; course < 10500; course++)
    print "fourball\nAnn\n+2.3\nBob\n12.4\nCat\n54\nDee\n0\n" course "\n3"
}' > answers

"$PROGRAM" courses.csv < answers > cards 2> questions
test "$(grep -c '^Fourball at Course 10[0-4][0-9][0-9], Tee 3 tee$' cards)" = 500
test "$(grep -c '^Ann .* gives back 2$' cards)" = 500
test "$(grep -c '^Cat .* receives 57$' cards)" = 500

# Each card has 14 dots for Bob, 57 for Cat and one in its key.
test "$(grep -o '•' cards | wc -l)" -eq $((500 * 72))

# Input that can't be read isn't taken for the end of the matches.
code=0
"$PROGRAM" courses.csv < . > cards 2> errors || code=$?
test "$code" = 3

# A tee with a repeated stroke index is refused.
echo 'Heath,White,72.4,131,72,1 1 3 4 5 6 7 8 9 10 11 12 13 14 15 16 17 18' >> courses.csv
code=0
"$PROGRAM" courses.csv < answers > cards 2> errors || code=$?
test "$code" = 2
test ! -s cards
grep -q 'line 10002: .* leave out 2$' errors
