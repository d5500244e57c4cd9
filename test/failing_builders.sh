#!/bin/sh
# A builder that crashes, floods, hangs or is missing fails only its own depot.
. "$(dirname "$0")/common.sh"

echo '{"name":"Deal","crews":1,"min_rest":720,"duties":[]}' | "$PROGRAM" link > answer
echo '{"rows":[]}' | diff - answer

start_files
for depot in Ashford Crashes Dover Floods Hangs; do
  echo "$depot,2,720" >> depots.csv
  echo "$depot-1,$depot,mon,300,780" >> duties.csv
done
printf 'D2,Dover,mon,360,840\nD3,Dover,mon,420,900\n' >> duties.csv

plan 0
test "$(wc -l < roster.csv)" = 8
expect_text summary 'Ashford lends 1 crew to Dover'
grep -v -e Crashes -e Floods -e Hangs roster.csv > expected

# Each builder waits for all five to start, and prints a valid answer. Then three go wrong.
mkdir started
cat > builder <<'END'
#!/bin/sh
request=$(cat)
touch "started/$$"
until [ "$(ls started | wc -l)" = 5 ]; do sleep 0.05; done
echo "$request" | "$PROGRAM" link
case $request in
  *Crashes*) kill -KILL $$ ;;
  *Floods*) yes '' ;;
  *Hangs*) trap '' TERM; sleep 120 & echo $! > sleeper; wait ;;
esac
END
chmod +x builder

plan 1 --builder ./builder --time-limit 8s
diff expected roster.csv
expect_text summary 'Crashes: its builder was killed by signal 9'
expect_text summary 'Floods: its builder printed far more than a link'
expect_text summary 'Hangs: its builder ran past the time limit'
expect_text errors 'the builder failed for Crashes, Floods, Hangs'
expect_ended sleeper

plan 1 --builder ./missing
expect_text summary "Ashford: its builder couldn't be started"
expect_text errors 'every builder failed, so nothing was written'
diff expected roster.csv
rm roster.csv
plan 1 --builder ./missing
test ! -e roster.csv
