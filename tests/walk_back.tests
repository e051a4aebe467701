// The walk from the group's last machine back to its first, as a planner meets it.
import tending { Times }

const lathe = Times { load: 60, unload: 40, run: 500, walk: 20 }
const drill = Times { load: 30, unload: 20, run: 250, walk: 35 }

// A plan's machine count, time, waits and idle time.
fn planned(machines: [Times]) -> (Int, Int, List<Int>, Int) {
  cycle = tending.plan(machines, times => times)
  (cycle.machine_count(), cycle.time, cycle.waits, cycle.idle)
}

fn lathes(walks: [Int]) -> List<Times> { walks.map(walk => Times { ..lathe, walk }) }

test "a group partway round a ring leaves time for the walk back" {
  // Five would take 500 of work, 80 to walk out and 80 to walk back.
  expect planned([lathe; 9]) == (4, 600, [0, 0, 0, 0], 80)
}

test "a long walk to a machine outside the group doesn't shrink the group" {
  expect planned(lathes([20, 600, 620])) == (2, 600, [0, 0], 360)
}

test "in a line, the tender retraces its steps" {
  expect planned(lathes([20, 20, 20, 20, 80])) == (4, 600, [0, 0, 0, 0], 80)
  expect planned(lathes([20, 20, 20, 20, 20, 20, 20, 20, 160])) == (4, 600, [0, 0, 0, 0], 80)
}

test "round a whole ring, the last machine's walk is the way back" {
  expect planned([lathe; 5]) == (5, 600, [0, 0, 0, 0, 0], 0)
  expect planned([drill, lathe]) == (2, 600, [300, 0], 395)
}

test "the tender goes onward past a machine outside the group, if that's shorter" {
  expect planned([Times { ..lathe, run: 520 }; 6]) == (5, 620, [0, 0, 0, 0, 0], 0)
}

test "a single machine has no way out, and so no way back" {
  expect planned(lathes([9000])) == (1, 600, [0], 500)
}

test "a slow machine at the end of a long route brings in all those before it" {
  drills = List.filled(100, drill)
  expect planned(drills) == (3, 300, [0, 0, 0], 10)
  expect planned(drills + [Times { ..lathe, run: 35_900 }])
    == (101, 36_000, List.filled(100, 35_700) + [0], 27_380)
}

test "walks that are too long to add up in an Int don't fail a plan" {
  most = Int.max_value()
  expect planned(lathes([20, most, most])) == (2, 600, [0, 0], 360)
  expect planned(lathes([20] + List.filled(999_999, most))) == (2, 600, [0, 0], 360)
}
