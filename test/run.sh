#!/bin/sh
# Tests the output and exit codes of the built program, $PROGRAM. It runs in an empty folder.
set -eu

# Takes an exit code, a line that has to be printed, and then the program's arguments.
check() {
  wanted_code=$1
  wanted_line=$2
  shift 2
  code=0
  "$PROGRAM" "$@" > printed 2>&1 || code=$?
  if [ "$code" != "$wanted_code" ] || ! grep -qxF -- "$wanted_line" printed; then
    echo "$*: wanted exit code $wanted_code and '$wanted_line', but got $code and:"
    cat printed
    exit 1
  fi
}

check 0 'right  31.6° right  33.9° left  face up        top edge      left of blade' \
  crown --sides 4 --spring 38
check 0 'right  31.6° left   33.9° left  face up        bottom edge   right of blade' \
  crown --sides 4 --spring 38 --outside
check 0 'left   31.6° left   33.9° right  face up        top edge      right of blade' \
  crown --sides 4 --spring 38 --bevel 45 --support right
check 1 "No setting within the saw's limits makes this cut. The closest are:" \
  hopper --sides 3 --slope 90
check 2 'miter: --sides: a joint needs at least 3 sides (see --help)' \
  hopper --sides 2 --slope 60

# The most sides and the largest board that can be given.
check 0 'left   0.0°   0.0°   face up        top edge      right of blade' \
  hopper --sides 9223372036854775807 --slope 180 --miter 90 --bevel 90 \
  --board 9223372036x9223372036mm

# Output that can't be written has its own exit code. Takes the program's arguments.
check_full_disk() {
  code=0
  "$PROGRAM" "$@" > /dev/full 2> printed || code=$?
  if [ "$code" != 3 ] || ! grep -q '^miter: output was lost: ' printed; then
    echo "$* to a full disk: wanted exit code 3 and a message, but got $code and:"
    cat printed
    exit 1
  fi
}

if [ -c /dev/full ]; then
  check_full_disk crown --sides 4 --spring 38

  # That goes for any command line that prints, whatever it prints.
  for command in '' help 'help crown' hopper 'hopper --sides 3 --slope 90' 'crown --sides 2' \
    'crown --sides 4 --spring 38'; do
    for option in '' -h --help --version --completions=bash --outside --bevel=60; do
      if [ -n "$("$PROGRAM" $command $option 2> /dev/null)" ]; then
        check_full_disk $command $option
      fi
    done
  done
fi

# A room's plan comes from standard input.
printf 'niche 15/16in butt\n' > plan
check 0 'niche  15/16 in  15/16 in' room --spring 38 < plan
check 2 'miter: the plan has no walls' room --spring 38 < /dev/null
if [ -c /dev/full ]; then check_full_disk room --spring 38 < plan; fi

# A plan has no limit on its walls. These are the longest that can be given, and the board is the
# largest, so that each blank is more than an Extent holds.
awk 'BEGIN { for (n = 1; n <= 100000; n++) print "w" n " 9223372036mm outside 10" }' > plan
check 1 'Molding needed: 758307258587400000 mm, before kerfs and waste.' \
  room --spring 45 --board 9223372036x9223372036in < plan
check 1 'Molding needed: 758307258587400000 mm, before kerfs and waste.' \
  room --spring 45 --board 9223372036x9223372036in --bevel 45 --support left < plan
check 1 'Check the plan: its corners turn through 17000000.0°, not 360°. A wall or a butt may be missing.' \
  room --spring 45 < plan
