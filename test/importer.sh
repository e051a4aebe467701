#!/bin/sh
# Uses the package from a program that has added it. Unlike tests/ and demo/, that's outside the
# package, and can only compare or print what tending.stet lets it.
set -e
. test/helpers.sh

enter_new_program plant/tending

cat > src/main.stet <<'END'
import plant/tending { BeatTooShort, Cycle, CycleTooLong, NoCrew, Staffing, TaktTooShort, Times }

const lathe = Times { load: 60, unload: 40, run: 500, walk: 20 }

fn plan_lathes(count: Size) -> Cycle { tending.plan(List.filled(count, lathe), times => times) }

test "two plans can be compared" {
  expect plan_lathes(6) == plan_lathes(9)
  expect plan_lathes(4) != plan_lathes(5)
}

test "CycleTooLong prints its message" {
  expect "{CycleTooLong {}}" == "the cycle is too long to count in tenths of a second"
}

fn staff_lathes(crew: Int) -> Staffing { tending.staff_with_crew([lathe; 9], crew, times => times) }

test "two staffings can be compared, and so can their groups" {
  expect tending.staff_to_takt([lathe; 9], 1079, times => times) == staff_lathes(2)
  expect staff_lathes(2) != staff_lathes(3)
  expect staff_lathes(3).groups[0] == staff_lathes(50).groups[0]
  expect staff_lathes(3).groups[0] != staff_lathes(3).groups[1]
}

test "a staffing's failures print their messages" {
  expect "{NoCrew {}}" == "a crew of 0 can't tend any machines"
  expect "{TaktTooShort { places: [1, 3] }}"
    == "the takt is too short for the machines at these places, counted from 0: [1, 3]"
}

test "a result at a beat can be compared with its original" {
  expect plan_lathes(4).at_beat(600) == plan_lathes(4)
  expect plan_lathes(4).at_beat(700) != plan_lathes(4)
  expect staff_lathes(3).at_beat(600) == staff_lathes(3)
  expect staff_lathes(3).at_beat(700) != staff_lathes(3)
}

test "BeatTooShort gives the shortest beat, and prints its message" {
  expect staff_lathes(2).at_beat(659) fails BeatTooShort(problem)
    and problem.shortest == 660
    and "{problem}" == "the beat is too short: it has to be at least 660 tenths of a second"
}

fn main() { Console.print("{plan_lathes(9).machine_count()}") }
END

stet test
