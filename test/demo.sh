#!/bin/sh
# The demo refuses any arguments but a lone --svg.
set -eu
mkdir -p tmp
demo=tmp/demo_under_test
trap 'rm -f "$demo" "$demo.out" "$demo.err"' EXIT
stet build demo/main.stet --dev -o "$demo"

expect_refusal() {
  status=0
  "$demo" "$@" > "$demo.out" 2> "$demo.err" || status=$?
  [ "$status" = 2 ] || { echo "given $*, the demo exited with $status"; exit 1; }
  diff /dev/null "$demo.out"
  echo "the only option is --svg" | diff - "$demo.err"
}

expect_refusal --help
expect_refusal --svg x
