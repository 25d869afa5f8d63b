#!/bin/sh
# Makes one pass with the built program, $PROGRAM. It runs in an empty folder.
set -eu

run=$(date -u +%Y%m%d%H)
cat > products.json <<END
{"members": 2, "grid": {"columns": 2, "rows": 1}, "products": [
  {"name": "wet", "field": "rain", "over_hours": "sum", "over_members": {"chance_above": 0.3},
   "cycles": [$((run % 100))], "hours": {"first": 1, "last": 2, "step": 1}, "deadline": "0s",
   "min_members": 2, "reissue_gain": 1}]}
END

deliver() {
  mkdir -p "in/$run/m0$1"
  printf 'run %s member %s hour %s\nfield rain\n%s\nend\n' "$run" "$@" > "in/$run/m0$1/f00$2.txt"
}

deliver 0 1 '0.1 5'
deliver 0 2 '0.2 0'
deliver 1 2 '0 0'
"$PROGRAM" once --config products.json --inbox in --out out
grep -q '"status": "unavailable"' out/wet/latest/issue.json

deliver 1 1 '0 0'
"$PROGRAM" once --config products.json --inbox in --out out
test "$(cat out/wet/latest/values.txt)" = '0 0.5'
grep -q "$(sha256sum < "in/$run/m01/f001.txt" | cut -d ' ' -f 1)" "out/wet/$run/002/issue.json"
