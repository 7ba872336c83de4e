#!/bin/sh
# Builds the library for Go, and runs the Go tests and the built caller. It runs in the package's
# folder.
set -e

stet build hosts/bridge.stet --lib c --name threaddump -o hosts/go/lib
cd hosts/go
go vet ./...

# These run apart, since the race detector would swamp the times that the first compares, and make
# the second's 28 MB take half a minute.
large='TestTimeIsInProportion|TestAStoredUploadIsReadInOneCall'
go test -race -count=1 -skip "$large" ./...
go test -count=1 -run "$large" ./...

work=$(mktemp -d)
trap 'rm -r "$work"' EXIT
go build -o "$work/triage" ./cmd/triage

# A bad line makes the caller exit with 1.
status=0
echo junk | "$work/triage" 2> "$work/log" || status=$?
test "$status" = 1
grep -q '^stdin:1: ' "$work/log"

# So does a NUL byte, even in a comment.
status=0
printf 'dump\n# Fo\000o\nend\n' | "$work/triage" > "$work/out" 2> "$work/log" || status=$?
test "$status" = 1
grep -q '^stdin:2: .*NUL' "$work/log"

# With -json, a bad line is still only logged, under the name of its file.
printf 'dump a\nend\n' > "$work/a.txt"
printf 'dump b\njunk\n' > "$work/b.txt"
status=0
(cd "$work" && ./triage -json a.txt b.txt > out 2> log) || status=$?
test "$status" = 1
test "$(cut -d , -f 1,2 "$work/out")" = '{"label":"a","is_cut_short":false
{"label":"b","is_cut_short":true'
test "$(cat "$work/log")" = "b.txt:2: the line doesn't begin with a known keyword"

# It stops at a file that it can't read.
status=0
(cd "$work" && ./triage a.txt none.txt b.txt > out 2> log) || status=$?
test "$status" = 1
test "$(cat "$work/out")" = 'dump a: 0 threads'
grep -qF none.txt "$work/log"
test "$(grep -cF b.txt "$work/log")" = 0

# Two dumps of 200,000 threads that are all in one deadlock. The second has no end.
awk -v threads=200000 'BEGIN {
  for (dump = 1; dump <= 2; dump++) {
    print "dump " dump
    for (t = 0; t < threads; t++) {
      print "thread " t " blocked"
      if (t == 0) print "main"
      print "holds l" t "\nwaits l" (t + 1) % threads "\nat step" t % 100 "\nat run"
    }
    if (dump == 1) print "end"
  }
}' | "$work/triage" > "$work/out"
grep -qx 'dump 2: 200000 threads, cut short' "$work/out"
test "$(grep -c '200000 threads held up by the deadlock' "$work/out")" = 2
grep -qF '(lasting for 2 dumps; held up 200000 before; 199999 of them stuck)' "$work/out"
test "$(grep -c 'stuck for' "$work/out")" = 0
test "$(grep -c 'stack of 2000 threads' "$work/out")" = 199

# 50,000 locks, each with a waiter and an owner. The second and third dumps stop before the owners.
awk -v locks=50000 'BEGIN {
  for (dump = 1; dump <= 3; dump++) {
    print "dump " dump
    for (l = 0; l < locks; l++) print "thread w" l " blocked\nwaits l" l
    if (dump > 1) continue
    for (l = 0; l < locks; l++) print "thread " l " running owner\nholds l" l
    print "end"
  }
}' | "$work/triage" > "$work/out"
test "$(grep -c 'likely owner #[0-9]*, seen 1 dump ago' "$work/out")" = 50000
test "$(grep -c 'likely owner #[0-9]*, seen 2 dumps ago' "$work/out")" = 50000
grep -qF 'the unknown owner of l49999, likely owner #49999, seen 2 dumps ago' "$work/out"
