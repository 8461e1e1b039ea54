#!/bin/sh
# Twenty people pick orders at once with the built program, and there are rolls for only ten.
set -eu

for n in $(seq 1 10); do "$PROGRAM" add-roll "R$n" 50 0 0 50 > /dev/null 2> "errors$n" & done
wait
# Only one of those created the file.
[ "$(cat errors* | grep -c 'started new records')" = 1 ]

for n in $(seq 1 20); do
  "$PROGRAM" approve "customer$n" navy 50 0 0 --tolerance 1 > /dev/null
  "$PROGRAM" order "A$n" "customer$n" navy 50 > /dev/null
done

for n in $(seq 1 20); do
  (code=0; "$PROGRAM" pick "A$n" > "list$n" || code=$?; echo "$code" > "exit$n") &
done
wait

[ "$(cat exit* | grep -cx 0)" = 10 ]
[ "$(cat exit* | grep -cx 3)" = 10 ]
[ "$(cat list* | grep -c '^SHORT: 50.00 m')" = 10 ]
[ "$(cat list* | grep -o '^R[0-9][0-9]*' | sort)" = "$(seq -f 'R%g' 1 10 | sort)" ]
"$PROGRAM" rolls | grep -qx 'Free: 0 rolls, 0.00 m'
