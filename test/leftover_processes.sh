#!/bin/sh
# Whatever a builder started has a second after it exits to end by itself.
set -eu

# depots NAMES...: gives each one duty.
depots() {
  echo depot,crews,min_rest > depots.csv
  echo duty,depot,day,sign_on,sign_off > duties.csv
  for depot; do
    echo "$depot,1,720" >> depots.csv
    echo "$depot,$depot,mon,360,840" >> duties.csv
  done
}

plan() {
  "$PROGRAM" plan --depots depots.csv --duties duties.csv --out roster.csv --builder ./builder "$@" \
    > summary
}

cat > builder <<'EOF'
#!/bin/bash
exec 2> >(tee -a log >&2)
"$PROGRAM" link
EOF
chmod +x builder

depots Ashford Dover Hastings
for _ in $(seq 40); do plan || { cat summary; exit 1; }; done

# A depot's name says how its builder starts a helper, how long that lasts, and how the builder
# exits. Only the helper of `answers` prints the link.
cat > builder <<'EOF'
#!/bin/bash
request=$(cat)
IFS=_ read -r kind seconds code < <(echo "$request" | cut -d'"' -f4)
link=$(echo "$request" | "$PROGRAM" link)
case $kind in
  plain) sleep "$seconds" & ;;
  silent) sleep "$seconds" <&- >&- 2>&- & ;;
  session) setsid sleep "$seconds" & ;;
  answers) (sleep "$seconds"; echo "$link") & ;;
  heir) (sleep 0.1; sleep "$seconds" & echo $! >> helpers) & ;;
esac
echo $! >> helpers
if [ "$kind" != answers ]; then echo "$link"; fi
exit "$code"
EOF

expect_no_helpers() {
  for helper in $(cat helpers); do
    if kill -0 "$helper" 2> /dev/null; then echo "a helper outlived the run"; exit 1; fi
  done
  rm helpers
}

for kind in plain silent session answers heir; do
  depots "${kind}_0_0" "${kind}_0.3_0" "${kind}_0.3_7" "${kind}_2_0" "${kind}_120_0"
  plan 2> err || test $? = 1
  expect_no_helpers
  grep 'its builder' summary > failures
  diff - failures <<EOF
  ${kind}_0.3_7: its builder exited with code 7
  ${kind}_2_0: its builder left a process running, so its answer may be incomplete
  ${kind}_120_0: its builder left a process running, so its answer may be incomplete
EOF
done

# That second doesn't stretch the time limit, at which a helper is killed with its builder.
depots answers_0.9_0 session_0.9_0
plan --time-limit 500ms 2> err || test $? = 1
test "$(grep -c 'ran past the time limit' summary)" = 2

# A builder that leaves nothing running costs no wait. The machine may be busy, so one try will do.
depots none_0_0
for _ in $(seq 10); do
  began=$(date +%s%3N)
  plan
  if [ $(($(date +%s%3N) - began)) -lt 900 ]; then exit 0; fi
done

echo "every run waited"
exit 1
