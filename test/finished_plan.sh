#!/bin/sh
# A program builds if it reads a finished plan or staffing, and doesn't if it alters one or makes
# one up.
set -e

mkdir -p tmp
folder=$(mktemp -d tmp/finished_plan.XXXXXX)
trap 'rm -r "$folder"' EXIT

# Checks a program that gets a plan and a staffing, and then runs the given statement.
check_caller() {
  cat > "$folder/main.stet" <<END
import tending { Cycle, Group, Staffing, Times }

fn main() {
  lathe = Times { load: 60, unload: 40, run: 500, walk: 20 }
  var cycle: Cycle = tending.plan([lathe], times => times)
  var staffing: Staffing = tending.staff_with_crew([lathe], 1, times => times)
  var group: Group = staffing.groups[0]
  $1
  Console.print("{cycle.time} {cycle.waits} {cycle.idle}")
  Console.print("{staffing.pace} {group.first} {group.cycle.time}")
}
END
  stet check "$folder/main.stet" > "$folder/report" 2>&1
}

accepts() {
  check_caller "$1" || { echo "refused: $1"; cat "$folder/report"; exit 1; }
}

refuses() {
  if check_caller "$1"; then echo "accepted: $1"; exit 1; fi
  grep -q "error: private-field:" "$folder/report" || { echo "wrong error: $1"; cat "$folder/report"; exit 1; }
}

accepts 'cycle = tending.plan([lathe, lathe], times => times)'
refuses 'cycle.time = 0'
refuses 'cycle.waits[0] = 1'
refuses 'cycle.waits.push(0)'
refuses 'cycle.idle = 0'
refuses 'cycle = Cycle { ..cycle, idle: 0 }'
refuses 'cycle = Cycle { time: 0, waits: [], idle: 0 }'

accepts 'staffing = tending.staff_to_takt([lathe], 600, times => times); group = staffing.groups[0]'
refuses 'staffing.pace = 0'
refuses 'staffing.groups.push(group)'
refuses 'staffing.groups[0].cycle.idle = 0'
refuses 'staffing = Staffing { pace: 0, groups: [] }'
refuses 'group.first = 1'
refuses 'group.cycle = cycle'
refuses 'group = Group { first: 0, cycle }'
