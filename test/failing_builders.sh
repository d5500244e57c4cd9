#!/bin/sh
# Tests the built program, $PROGRAM, with real files and processes. It runs in an empty folder.
set -eu

# plan CODE ARGUMENTS...: saves what's printed in the files out and err, and checks the exit code.
plan() {
  expected_code=$1
  shift
  code=0
  "$PROGRAM" plan --depots depots.csv --duties duties.csv --out roster.csv "$@" > out 2> err || code=$?
  if [ "$code" != "$expected_code" ]; then
    echo "plan $*: expected exit code $expected_code, but got $code: $(cat out err)"
    exit 1
  fi
}

expect_text() {
  grep -qF -- "$2" "$1" || { echo "expected '$2' in $1, but got: $(cat "$1")"; exit 1; }
}

echo '{"name":"Deal","crews":1,"min_rest":720,"duties":[]}' | "$PROGRAM" link > out
echo '{"rows":[]}' | diff - out

echo depot,crews,min_rest > depots.csv
echo duty,depot,day,sign_on,sign_off > duties.csv
for depot in Ashford Crashes Dover Floods Hangs; do
  echo "$depot,2,720" >> depots.csv
  echo "$depot-1,$depot,mon,300,780" >> duties.csv
done
printf 'D2,Dover,mon,360,840\nD3,Dover,mon,420,900\n' >> duties.csv

plan 0
test "$(wc -l < roster.csv)" = 8
expect_text out 'Ashford lends 1 crew to Dover'
grep -v -e Crashes -e Floods -e Hangs roster.csv > expected

# Each builder waits for all five to start, and prints a valid answer. Then three go wrong.
mkdir started
cat > builder <<'END'
#!/bin/sh
request=$(cat)
touch "started/$$"
until [ "$(ls started | wc -l)" = 5 ]; do sleep 0.05; done
echo "$request" | "$PROGRAM" link
case $request in
  *Crashes*) kill -KILL $$ ;;
  *Floods*) yes '' ;;
  *Hangs*) trap '' TERM; sleep 120 & echo $! > sleeper; wait ;;
esac
END
chmod +x builder

plan 1 --builder ./builder --time-limit 8s
diff expected roster.csv
expect_text out 'Crashes: its builder was killed by signal 9'
expect_text out 'Floods: its builder printed far more than a link'
expect_text out 'Hangs: its builder ran past the time limit'
expect_text err 'the builder failed for Crashes, Floods, Hangs'
sleeper=$(cat sleeper)
if kill -0 "$sleeper" 2> /dev/null; then echo "a builder's own child outlived it"; exit 1; fi

plan 1 --builder ./missing
expect_text out "Ashford: its builder couldn't be started"
expect_text err 'every builder failed, so nothing was written'
diff expected roster.csv
rm roster.csv
plan 1 --builder ./missing
test ! -e roster.csv

# Each builder prints a valid answer and exits with 0, but Dover's leaves a process behind.
cat > builder <<'END'
#!/bin/sh
request=$(cat)
echo "$request" | "$PROGRAM" link
case $request in *Dover*) sleep 120 & echo $! > sleeper ;; esac
END

plan 1 --builder ./builder
expect_text out 'Dover: its builder left a process running'
test "$(cut -d, -f1 roster.csv | tr '\n' ' ')" = 'depot Ashford Crashes Floods Hangs '
if kill -0 "$(cat sleeper)" 2> /dev/null; then echo "a leftover process wasn't ended"; exit 1; fi
