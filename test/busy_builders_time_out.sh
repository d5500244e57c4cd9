#!/bin/sh
# The time limit holds when hundreds of builders keep the processor busy.
set -eu

# Scripts run side by side, and hundreds of builders from another would take these ones' time.
exec 9< "$PROGRAM"
flock 9

echo duty,depot,day,sign_on,sign_off > duties.csv

# plan: gives ./builder five seconds, which isn't enough for some depots.
plan() {
  began=$(date +%s)
  code=0
  "$PROGRAM" plan --depots depots.csv --duties duties.csv --out roster.csv \
    --builder ./builder --time-limit 5s > summary 2> err || code=$?
  took=$(($(date +%s) - began))
  late=$(grep -c 'Busy.*: its builder ran past the time limit' summary || true)
  echo "exit code $code after $took seconds, with $late builders past the limit"

  # This leaves room for a small or slow machine.
  test "$code" = 1 -a "$took" -le 20 -a "$late" = "$(grep -c Busy depots.csv)"
}

cat > builder <<'EOF'
#!/bin/bash
read -r request
if [[ $request == *Busy* ]]; then while ((SECONDS < 30)); do :; done; fi
echo '{"rows":[]}'
EOF
chmod +x builder

(echo depot,crews,min_rest; seq -f 'Busy%g,1,720' 500) > depots.csv
plan
test ! -e roster.csv

(echo depot,crews,min_rest; echo First,1,720; seq -f 'Busy%g,1,720' 498; echo Last,1,720) > depots.csv
plan
test "$(grep -c '1 spare$' summary)" = 2

# These are busy from their first moment, which makes starting them slow, and only a little late.
cat > builder <<'EOF'
#!/bin/bash
due=$((${EPOCHREALTIME//[!0-9]/} + 5100000))
while ((${EPOCHREALTIME//[!0-9]/} < due)); do :; done
echo '{"rows":[]}'
EOF

(echo depot,crews,min_rest; seq -f 'Busy%g,1,720' 500) > depots.csv
plan
