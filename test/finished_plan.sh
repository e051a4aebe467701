#!/bin/sh
# A program builds if it reads a finished plan, and doesn't if it alters one or makes one up.
set -e

mkdir -p tmp
folder=$(mktemp -d tmp/finished_plan.XXXXXX)
trap 'rm -r "$folder"' EXIT

# Checks a program that gets a plan, and then runs the given statement.
check_caller() {
  cat > "$folder/main.stet" <<END
import tending { Cycle, Times }

fn main() {
  lathe = Times { load: 60, unload: 40, run: 500, walk: 20 }
  var cycle: Cycle = tending.plan([lathe], times => times)
  $1
  Console.print("{cycle.time} {cycle.waits} {cycle.idle}")
}
END
  stet check "$folder/main.stet" > "$folder/report" 2>&1
}

accepts() {
  check_caller "$1" || { echo "refused: $1"; cat "$folder/report"; exit 1; }
}

refuses() {
  if check_caller "$1"; then echo "accepted: $1"; exit 1; fi
  grep -q "error: private-field:" "$folder/report" || { echo "wrong error: $1"; cat "$folder/report"; exit 1; }
}

accepts 'cycle = tending.plan([lathe, lathe], times => times)'
refuses 'cycle.time = 0'
refuses 'cycle.waits[0] = 1'
refuses 'cycle.waits.push(0)'
refuses 'cycle.idle = 0'
refuses 'cycle = Cycle { ..cycle, idle: 0 }'
refuses 'cycle = Cycle { time: 0, waits: [], idle: 0 }'
