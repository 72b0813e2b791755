#!/bin/sh
# A report that couldn't be written in full must not look like a success.
if [ ! -w /dev/full ]; then
  echo "this system has no device that is always full" > "$SKIP_FILE"
  exit 0
fi

scratch=$(mktemp -d) && cd "$scratch" || exit 1
trap 'rm -rf "$scratch"' EXIT

cat > team.json <<'JSON'
{
  "zone": "UTC",
  "people": [],
  "schedule": {"layers": [], "when_absent": "backup_only"},
  "pay": {
    "first": {"weekday": 0, "weekend": 0, "holiday": 0},
    "second": {"weekday": 0, "weekend": 0, "holiday": 0}
  }
}
JSON

"$PROGRAM" team.json --from 2027-03-22 --to 2027-03-22 > /dev/full 2> errors.txt
[ $? -eq 3 ] && grep -q "the output is incomplete" errors.txt
