#!/bin/sh
# The time limit holds when hundreds of builders keep the processor busy.
. "$(dirname "$0")/common.sh"
lock_machine --exclusive

# depots NAMES...: gives them no duties.
depots() {
  start_files
  printf '%s,1,720\n' "$@" >> depots.csv
}

busy() { seq -f 'Busy%g' "$1"; }

# Gives ./builder five seconds, which isn't enough for the busy depots.
expect_busy_to_time_out() {
  began=$(date +%s)
  plan 1 --builder ./builder --time-limit 5s
  took=$(($(date +%s) - began))
  late=$(grep -c 'Busy.*: its builder ran past the time limit' summary || true)
  echo "it took $took seconds, with $late builders past the limit"

  # This leaves room for a small or slow machine.
  test "$took" -le 20 -a "$late" = "$(grep -c Busy depots.csv)"
}

cat > builder <<'EOF'
#!/bin/bash
read -r request
if [[ $request == *Busy* ]]; then while ((SECONDS < 30)); do :; done; fi
echo '{"rows":[]}'
EOF
chmod +x builder

depots $(busy 500)
expect_busy_to_time_out
test ! -e roster.csv

depots First $(busy 498) Last
expect_busy_to_time_out
test "$(grep -c '1 spare$' summary)" = 2

# These are busy from their first moment, which makes starting them slow, and only a little late.
cat > builder <<'EOF'
#!/bin/bash
due=$((${EPOCHREALTIME//[!0-9]/} + 5100000))
while ((${EPOCHREALTIME//[!0-9]/} < due)); do :; done
echo '{"rows":[]}'
EOF

depots $(busy 500)
expect_busy_to_time_out
