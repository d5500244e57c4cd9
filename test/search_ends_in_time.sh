#!/bin/sh
# The built-in builder stops searching before the time limit, so hard working limits may cost a
# depot rows, but never its link. A run exits with 0 only if every depot has a valid one.
. "$(dirname "$0")/common.sh"
lock_machine --exclusive

one_core=$(awk '/^Cpus_allowed_list/ { print $2 + 0 }' /proc/self/status)

# week DEPOTS DUTIES LIMITS: gives each depot that many nine-hour earlies, lates and nights.
week() {
  start_files $limit_columns
  awk -v depots="$1" -v duties="$2" -v limits="$3" 'BEGIN {
    split("mon tue wed thu fri sat sun", days)
    split("360 840 1320", sign_ons)
    for (depot = 0; depot < depots; depot++) {
      print "P" depot ",260,720," limits >> "depots.csv"
      for (k = 0; k < duties; k++) {
        on = sign_ons[1 + k % 3]
        print "D" depot "_" k ",P" depot "," days[1 + k % 7] "," on "," on + 540 >> "duties.csv"
      }
    }
  }'
}

# Five of these duties don't fit in a row, so the floor is out of reach.
week 100 1000 5,2640,6
plan 0 --time-limit 10s
test "$(grep -c 'rows, and no link has fewer than 205' summary)" = 100

taskset -cp "$one_core" $$ > /dev/null
week 200 1000 5,2640,6
plan 0 --time-limit 15s

# Whatever the limits, a few times what a week takes without them is enough, even for a script that
# runs the built-in builder.
printf '#!/bin/sh\n"$PROGRAM" link\n' > script
chmod +x script
seed=1
draw() { seed=$((seed * 16807 % 2147483647)); drawn=$(($1 + seed % ($2 - $1 + 1))); }
for builder in '' '--builder ./script'; do
  for depots in 1 10 100; do
    draw 20000 60000; duties=$((drawn / depots))
    draw 1 7; limits=$drawn
    draw 540 3000; limits=$limits,$drawn
    draw 1 6; limits=$limits,$drawn

    week "$depots" "$duties" ,,
    began=$(milliseconds)
    plan 0 $builder
    time_limit=$((1000 + 4 * ($(milliseconds) - began)))ms

    echo "$depots depots of $duties duties, with limits of $limits, in $time_limit $builder"
    week "$depots" "$duties" "$limits"
    plan 0 $builder --time-limit "$time_limit"
  done
done
