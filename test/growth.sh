#!/bin/sh
# Runs the built program, $PROGRAM, on inputs that are each large in one way. A run takes about a
# second, but would take minutes if its time grew with the square of the size.
set -eu

header='course,tee,rating,slope,par,stroke indexes'
numbers='72.4,131,72,7 3 15 1 11 17 5 13 9 8 16 2 12 6 18 4 14 10'

# repeat COUNT TEXT prints the text that many times, with each & replaced by the count so far.
repeat() { seq "$1" | sed "s/.*/$2/"; }

# check WHAT EXIT_CODE CARD_COUNT runs the program on courses.csv and answers.
check() {
  code=0
  timeout 30 "$PROGRAM" courses.csv < answers > cards 2> questions || code=$?
  count=$(grep -c -e '^Rating' -e '^Allowance' cards || true)
  if [ "$code" != "$2" ] || [ "$count" != "$3" ]; then
    echo "$1: exit code $code, $count cards" >&2
    exit 1
  fi
}

printf '%s\n' "$header" "Heath,White,$numbers" > courses.csv
repeat 6000 'fourball|Ann &|1|Bob &|2|Cat &|3|Dee &|4|heath|white' | tr '|' '\n' > answers
check 'many players' 0 6000

echo "Heath,Red,73.0,128,73,$(seq -s ' ' 18)" >> courses.csv
repeat 6000 'singles|Ann &|1|Bob &|2|heath|each|red|white|red' | tr '|' '\n' > answers
check 'many mixed matches' 0 6000

repeat 6000 'fourball|Ann &|1|Bob &|2|Cat &|18.5|Dee &|50|heath|each|red|white|red|white|each' \
  | tr '|' '\n' > answers
check 'many matches by the stroke indexes of each tee' 0 6000

printf '%s\n' singles Ann 1 Bob 2 'Course 7' 'Tee 7' > answers
{ echo "$header"; repeat 50000 "Course &,Tee 7,$numbers"; } > courses.csv
check 'many courses' 0 1

{ echo "$header"; repeat 50000 "Course 7,Tee &,$numbers"; } > courses.csv
check 'many tees at one course' 0 1

echo "Course 7,Red,73.0,128,73,$(seq -s ' ' 18)" >> courses.csv
printf '%s\n' fourball A 1 B 2 C 3 D 4 course each 'Tee 7' red 'Tee 50000' 49999 red > answers
check 'many tees for each player to pick from' 0 1

printf '%s\n' singles Ann 1 Bob 2 'Course 7' 'Tee 7' > answers

{ echo "$header"; repeat 50000 "Course 7,Tee 7,$numbers"; } > courses.csv
check 'many bad rows' 2 0

others=$(repeat 100000 ',Note &' | tr -d '\n')
printf '%s\n' "$header$others" "Course 7,Tee 7,$numbers$others" > courses.csv
check 'many columns' 0 1

printf '%s\n' singles "$(repeat 50000 'A& ' | tr -d '\n')" 1 Bob 2 course tee > answers
check 'a long name' 0 1

printf '%s\n' singles "$(repeat 50000 'שרה& ' | tr -d '\n')" 1 Bob 2 course tee > answers
check 'a long right-to-left name' 0 1
