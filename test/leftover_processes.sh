#!/bin/sh
# Whatever a builder started has a second after it exits to end by itself.
. "$(dirname "$0")/common.sh"

# depots NAMES...: gives each one duty.
depots() {
  start_files
  for depot; do
    echo "$depot,1,720" >> depots.csv
    echo "$depot,$depot,mon,360,840" >> duties.csv
  done
}

cat > builder <<'EOF'
#!/bin/bash
exec 2> >(tee -a log >&2)
"$PROGRAM" link
EOF
chmod +x builder

depots Ashford Dover Hastings
for _ in $(seq 40); do plan 0 --builder ./builder; done

# A depot's name says how its builder starts a helper, how long that lasts, and how the builder
# exits. Only the helper of `answers` prints the link.
cat > builder <<'EOF'
#!/bin/bash
request=$(cat)
IFS=_ read -r kind seconds code < <(echo "$request" | cut -d'"' -f4)
link=$(echo "$request" | "$PROGRAM" link)
case $kind in
  plain) sleep "$seconds" & ;;
  silent) sleep "$seconds" <&- >&- 2>&- & ;;
  session) setsid sleep "$seconds" & ;;
  answers) (sleep "$seconds"; echo "$link") & ;;
  heir) (sleep 0.1; sleep "$seconds" & echo $! >> helpers) & ;;
esac
echo $! >> helpers
if [ "$kind" != answers ]; then echo "$link"; fi
exit "$code"
EOF

for kind in plain silent session answers heir; do
  depots "${kind}_0_0" "${kind}_0.3_0" "${kind}_0.3_7" "${kind}_2_0" "${kind}_120_0"
  plan 1 --builder ./builder
  expect_ended helpers
  rm helpers
  test "$(cut -d, -f1 roster.csv | tr '\n' ' ')" = "depot ${kind}_0_0 ${kind}_0.3_0 "
  grep 'its builder' summary > failures
  diff - failures <<EOF
  ${kind}_0.3_7: its builder exited with code 7
  ${kind}_2_0: its builder left a process running, so its answer may be incomplete
  ${kind}_120_0: its builder left a process running, so its answer may be incomplete
EOF
done

# That second doesn't stretch the time limit, at which a helper is killed with its builder.
depots answers_0.9_0 session_0.9_0
plan 1 --builder ./builder --time-limit 500ms
test "$(grep -c 'ran past the time limit' summary)" = 2

# A builder that leaves nothing running costs no wait. The machine may be busy, so one try will do.
depots none_0_0
for _ in $(seq 10); do
  began=$(milliseconds)
  plan 0 --builder ./builder
  if [ $(($(milliseconds) - began)) -lt 900 ]; then exit 0; fi
done

fail "every run waited"
