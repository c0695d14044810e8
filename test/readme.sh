#!/bin/sh
# Runs each program in README.md. The first and last estimate 10,000 requests, with a standard error
# of under 400, so one that's 3,000 out isn't bad luck.
set -eu
mkdir -p tmp/readme
trap 'rm -r tmp/readme' EXIT

awk '
  /^```stet/ { file = "tmp/readme/example" ++count ".stet"; next }
  /^```/ { file = "" }
  file { sub("local/tracesample", "tracesample"); print > file }
' README.md

for number in 1 4; do
  printed=$(stet run "tmp/readme/example$number.stet")
  estimate=${printed#about }
  estimate=${estimate% requests ran a query}
  if ! { [ "$estimate" -gt 7000 ] && [ "$estimate" -lt 13000 ]; }; then
    echo "Example $number should estimate about 10000, but printed: $printed"
    exit 1
  fi
done

printed=$(stet run tmp/readme/example3.stet)
if [ "$printed" != "1000 errors and 7500 roots" ]; then
  echo "Example 3 should keep every error and fill the rest with roots, but printed: $printed"
  exit 1
fi

# Each estimate of 200,000 has a standard error of 2,000, so one that's 5% out is five of those.
printed=$(stet run tmp/readme/example2.stet)
for width in 32 53 64; do
  estimate=$(echo "$printed" | sed -n "s/^$width bits: about \([0-9]*\) requests$/\1/p")
  if ! { [ "$estimate" -ge 190000 ] && [ "$estimate" -le 210000 ]; }; then
    echo "Example 2 should estimate about 200000 from $width bits, but printed: $printed"
    exit 1
  fi
done
