#!/bin/sh
# Plans a whole fan of stays, which takes 19,200 simulations, with too few dampers to go round.
set -eu

awk 'BEGIN {
  printf "{\"stages\": [\"1\", \"2\", \"3\", \"4\", \"5\", \"6\"], \"modes\": 5, \"dampers\": ["
  for (kind = 1; kind <= 4; kind++) {
    printf "%s{\"name\": \"D%d\", \"coefficient_kn_s_per_m\": %d, \"stroke_mm\": 80, \"stock\": 4}",
      (kind > 1 ? "," : ""), kind, 30 * kind
  }
  printf "], \"cables\": ["
  for (cable = 1; cable <= 20; cable++) {
    printf "%s{\"name\": \"S%d\", \"length_m\": %d, \"mass_kg_per_m\": 60,",
      (cable > 1 ? "," : ""), cable, 80 + 4 * cable
    printf "\"tensions_kn\": [3000, 3300, 3600, 3900, 3400, 2900], \"amplitude_mm\": 80,"
    printf "\"clamp_positions_m\": [1.5, 2, 2.5, 3, 3.5, 4, 4.5, 5], \"required_damping_percent\": 0.5}"
  }
  print "]}"
}' > job.json

code=0
"$PROGRAM" job.json > out || code=$?
[ "$code" = 1 ]
grep -q '^Dampers for 16 of 20 cables' out
[ "$(grep -c '^S[0-9]*: fit ' out)" = 16 ]
[ "$(grep -c 'NO DAMPER is left in stock' out)" = 4 ]
for kind in 1 2 3 4; do
  [ "$(grep -c ": fit D$kind at " out)" = 4 ]
done

# Runs it again with that plan fitted, and tensions that were measured a few percent off.
sed -n 's/^\(S[0-9]*\): fit \(D[0-9]\) at \([0-9.]*\) m.*/\1 \2 \3/p' out > fitted
while read -r cable damper position; do
  echo "s/\"$cable\",/& \"fitted\": {\"damper\": \"$damper\", \"clamp_position_m\": $position},/"
done < fitted > fit.sed
sed -f fit.sed -e 's/3900/4000/g' -e 's/2900/2800/g' job.json > measured.json

code=0
"$PROGRAM" measured.json > out || code=$?
[ "$code" = 1 ]
grep -q '^Dampers for 16 of 20 cables' out
sed -n 's/^\(S[0-9]*\): keep \(D[0-9]\) at \([0-9.]*\) m.*/\1 \2 \3/p' out | cmp - fitted
[ "$(grep -c '  kept$' out)" = 16 ]
