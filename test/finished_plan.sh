#!/bin/sh
# A program builds if it reads a finished plan or staffing, and doesn't if it alters one or makes
# one up.
set -e
. test/helpers.sh

make_folder_in_package

# Prints a program that gets a plan and a staffing, and then runs the given statement.
program_with() {
  cat <<END
import tending { Cycle, Group, Staffing, Times }

fn main() {
  lathe = Times { load: 60, unload: 40, run: 500, walk: 20 }
  var cycle: Cycle = tending.plan([lathe], times => times)
  var staffing: Staffing = tending.staff_with_crew([lathe], 1, times => times)
  var group: Group = staffing.groups[0]
  $1
  Console.print("{cycle.time} {cycle.waits} {cycle.idle}")
  Console.print("{staffing.pace} {group.first} {group.cycle.time}")
}
END
}

accepts 'cycle = tending.plan([lathe, lathe], times => times)'
refuses 'cycle.time = 0' private-field
refuses 'cycle.waits[0] = 1' private-field
refuses 'cycle.waits.push(0)' private-field
refuses 'cycle.idle = 0' private-field
refuses 'cycle = Cycle { ..cycle, idle: 0 }' private-field
refuses 'cycle = Cycle { time: 0, waits: [], idle: 0 }' private-field

accepts 'staffing = tending.staff_to_takt([lathe], 600, times => times); group = staffing.groups[0]'
refuses 'staffing.pace = 0' private-field
refuses 'staffing.groups.push(group)' private-field
refuses 'staffing.groups[0].cycle.idle = 0' private-field
refuses 'staffing = Staffing { pace: 0, groups: [] }' private-field
refuses 'group.first = 1' private-field
refuses 'group.cycle = cycle' private-field
refuses 'group = Group { first: 0, cycle }' private-field
