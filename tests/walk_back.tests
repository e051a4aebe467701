// The walk from the group's last machine back to its first, as a planner meets it.
import tending { Times }

const lathe = Times { load: 60, unload: 40, run: 500, walk: 20 }

// A plan's machine count, time, waits and idle time.
fn planned(machines: [Times]) -> (Int, Int, List<Int>, Int) {
  cycle = tending.plan(machines, times => times)
  (cycle.machine_count(), cycle.time, cycle.waits, cycle.idle)
}

fn lathes(walks: [Int]) -> List<Times> { walks.map(walk => Times { ..lathe, walk }) }

test "a group partway round a ring leaves time for the walk back" {
  // Five would take 500 of work, 80 to walk out and 80 to walk back.
  expect planned([lathe; 9]) == (4, 600, [0, 0, 0, 0], 80)
}

test "a long walk to a machine outside the group doesn't shrink the group" {
  expect planned(lathes([20, 600, 620])) == (2, 600, [0, 0], 360)
}
