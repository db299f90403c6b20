#!/bin/sh
# Draws labs that are far larger than anyone could read, with the built program, $PROGRAM.
set -eu

expect_count() {
  count=$(grep -c -- "$2" "$1" || true)
  [ "$count" = "$3" ] || { echo "expected $3 of '$2' in $1, but got $count"; exit 1; }
}

# Every VLAN on a chain of 20 switches, whose last port blocks the top 94.
awk 'BEGIN {
  for (n = 1; n <= 4094; n++) print "network " n
  for (d = 1; d <= 20; d++) {
    print "device d" d "\nport in " (d < 20 ? "all" : "1-4000") "\nport out all"
    if (d > 1) print "cable d" d - 1 ":out d" d ":in"
  }
}' > vlans.txt
timeout 60 "$PROGRAM" vlans.txt -o vlans.svg
expect_count vlans.svg '>1 island<' 4000
expect_count vlans.svg '>2 islands<' 94
expect_count vlans.svg 'blocked at d20:in' 94

# 4 spines, 64 leaves and 2,048 hosts. Each leaf's uplinks allow its own 20 of the 83 networks.
awk 'BEGIN {
  for (n = 1; n <= 83; n++) print "network " n
  for (s = 1; s <= 4; s++) {
    print "device spine" s
    for (l = 1; l <= 64; l++) print "port " l " " l "-" l + 19 "\ncable spine" s ":" l " leaf" l ":up" s
  }
  for (l = 1; l <= 64; l++) {
    print "device leaf" l
    for (s = 1; s <= 4; s++) print "port up" s " " l "-" l + 19
    for (h = 1; h <= 32; h++) print "port " h " " l + h % 20 " " l + h % 7
    for (h = 1; h <= 32; h++) {
      print "device host" l "-" h "\nport eth0 " l + h % 20 " " l + h % 7
      print "cable leaf" l ":" h " host" l "-" h ":eth0"
    }
  }
}' > fabric.txt
timeout 60 "$PROGRAM" fabric.txt -o fabric.svg
expect_count fabric.svg 'class="device"' 2116
expect_count fabric.svg '>1 island<' 83
"$PROGRAM" fabric.txt | cmp - fabric.svg

# Network 1 is on the spines, the first leaf and 5 of its hosts. With every network, nothing is idle.
timeout 60 "$PROGRAM" fabric.txt --only 1 --trim -o trimmed.svg
expect_count trimmed.svg 'class="device"' 10
expect_count trimmed.svg '>2106 devices left out<' 1
timeout 60 "$PROGRAM" fabric.txt --trim | cmp - fabric.svg

# Checks a lab with a failing need, and leaves the report in report.txt.
check() {
  code=0
  timeout 60 "$PROGRAM" --check -o report.txt "$@" || code=$?
  [ "$code" = 4 ] || { echo "expected exit code 4 for $*, but got $code"; exit 1; }
}

echo "need all d20 $(seq -s ' ' -f 'd%g' 19)" >> vlans.txt
check vlans.txt
expect_count report.txt ': allow at d20:in$' 1786
expect_count report.txt '^needs met: 76000 of 77786$' 1
timeout 60 "$PROGRAM" vlans.txt --only failing -o vlans.svg
expect_count vlans.svg '>4000 networks hidden<' 1
expect_count vlans.svg "allow $(seq -s , 4001 4094)<" 1

# A spine needs every host on every network, and then every host needs it. A host has one or two.
met=$(awk '/^port eth0/ { count += $3 == $4 ? 1 : 2 } END { print count }' fabric.txt)
for pair in 'spine1 &' '& spine1'; do
  sed -n 's/^device host/host/p' fabric.txt | sed "s/.*/need all $pair/" | cat fabric.txt - > needs.txt
  check needs.txt
  expect_count report.txt "^needs met: $met of 169984$" 1
done
