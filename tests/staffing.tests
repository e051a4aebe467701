// Staffing a whole line, as a planner meets it.
import tending { CycleTooLong, NoCrew, Staffing, Times }

const lathe = Times { load: 60, unload: 40, run: 500, walk: 20 }
const drill = Times { load: 30, unload: 20, run: 250, walk: 35 }
const most = Int.max_value()

fn lathes(walks: [Int]) -> List<Times> { walks.map(walk => Times { ..lathe, walk }) }

fn with_crew(machines: [Times], crew: Int) -> Staffing {
  tending.staff_with_crew(machines, crew, times => times)
}

// A staffing's tenders and pace, and each group's first place, time, waits and idle time.
fn summary(staffing: Staffing) -> (Int, Int, List<(Int, Int, List<Int>, Int)>) {
  (
    staffing.tender_count(),
    staffing.pace,
    staffing.groups.map(group => {
      (group.first, group.cycle.time, group.cycle.waits, group.cycle.idle)
    }),
  )
}

test "a crew shares the line so as to keep the shortest pace" {
  // Eight lathes and one would have a pace of 980.
  expect summary(with_crew([lathe; 9], 2)) == (2, 660, [(0, 660, [60; 5], 0), (5, 600, [0; 4], 80)])
}

test "a tender may set the pace, and then every machine waits" {
  expect summary(with_crew([lathe; 9], 1)) == (1, 1080, [(0, 1080, [480; 9], 0)])
}

test "tenders who wouldn't shorten the pace are left out, and the first groups are the largest" {
  expect summary(with_crew([lathe; 9], each(3, 50, most)))
    == (3, 600, [(0, 600, [0; 4], 80), (4, 600, [0; 4], 80), (8, 600, [0], 500)])
}

test "huge walks only fail a crew that has to walk them" {
  machines = lathes([most, most])
  expect summary(with_crew(machines, 2)) == (2, 600, [(0, 600, [0], 500), (1, 600, [0], 500)])
  expect with_crew(machines, 1) fails CycleTooLong {}
}

test "a pace may be as long as the largest Int, and no longer" {
  longest = Times { load: 1, unload: 1, run: most - 2, walk: 0 }
  expect summary(with_crew([longest], 1)) == (1, most, [(0, most, [0], most - 2)])
  expect with_crew([lathe, Times { ..longest, load: 2 }], 2) fails CycleTooLong {}

  // Here it's the tender who takes that long.
  expect with_crew(lathes([most - 200, 0]), 1).pace == most
  expect with_crew(lathes([most - 200, 1]), 1) fails CycleTooLong {}
}

test "machines that take no time still need a tender" {
  instant = Times { load: 0, unload: 0, run: 0, walk: 0 }
  expect summary(with_crew([instant; 3], 2)) == (1, 0, [(0, 0, [0; 3], 0)])
}

test "no machines need no crew" {
  expect summary(with_crew([], each(0, 1, most))) == (0, 0, [])
}

test "a crew of 0 fails, even where any other crew's cycle would be too long" {
  expect with_crew([each(lathe, Times { ..lathe, run: most })], 0) fails NoCrew {}
  expect "{NoCrew {}}" == "a crew of 0 can't tend any machines"
}
