#!/bin/sh
# Whatever a builder started has a second after it exits to end by itself.
set -eu

# depots NAMES...: gives each one duty.
depots() {
  echo depot,crews,min_rest > depots.csv
  echo duty,depot,day,sign_on,sign_off > duties.csv
  for depot; do
    echo "$depot,1,720" >> depots.csv
    echo "$depot,$depot,mon,360,840" >> duties.csv
  done
}

plan() {
  "$PROGRAM" plan --depots depots.csv --duties duties.csv --out roster.csv --builder ./builder "$@" \
    > summary
}

cat > builder <<'EOF'
#!/bin/bash
exec 2> >(tee -a log >&2)
"$PROGRAM" link
EOF
chmod +x builder

depots Ashford Dover Hastings
for _ in $(seq 40); do plan || { cat summary; exit 1; }; done
