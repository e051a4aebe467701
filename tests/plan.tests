// The plan for one tender, as a planner meets it.
import tending { CycleTooLong, Times }
import ./helpers { Figures, drill, figures, huge, lathe, lathes, longest, most, plan }

test "the slowest machine sets the cycle, and a faster one waits" {
  expect figures(plan([drill, lathe])) == Figures(600, [300, 0], 395)
}

test "no machines take no time" { expect figures(plan([])) == Figures(0, [], 0) }

// Where the group ends.

test "the group ends where the tender would fall behind" {
  // In a whole ring each lathe takes 120 of the tender's time, so five fill the cycle exactly.
  expect figures(plan([lathe; 5])) == Figures(600, [0, 0, 0, 0, 0], 0)

  // Partway round a longer ring, five would take 500 of work, 80 to walk out and 80 to walk back.
  expect figures(plan([lathe; 9])) == Figures(600, [0, 0, 0, 0], 80)
}

test "one tenth too many leaves a machine out" {
  cycle = plan([lathe, lathe, lathe, lathe, Times { ..lathe, walk: 21 }])
  expect figures(cycle) == Figures(600, [0, 0, 0, 0], 99)
}

test "a slow machine makes room for one that didn't fit before it" {
  expect plan([drill; 4]).machine_count() == 3

  cycle = plan([drill, drill, drill, drill, lathe])
  expect figures(cycle) == Figures(600, [300, 300, 300, 300, 0], 140)
}

test "a slow machine at the end of a long route brings in all those before it" {
  drills = List.filled(100, drill)
  expect figures(plan(drills)) == Figures(300, [0, 0, 0], 10)
  expect figures(plan(drills + [Times { ..lathe, run: 35_900 }]))
    == Figures(36_000, List.filled(100, 35_700) + [0], 27_380)
}

test "a machine that doesn't fit isn't skipped for one that would" {
  bench = Times { load: 250, unload: 250, run: 0, walk: 0 }
  expect plan([lathe, bench, drill]).machine_count() == 1
}

test "machines that never run unattended get a tender each" {
  bench = Times { load: 50, unload: 50, run: 0, walk: 0 }
  expect figures(plan([bench, bench])) == Figures(100, [0], 0)
}

test "a million machines can make one group" {
  machine = Times { load: 1, unload: 1, run: 2_999_999, walk: 1 }
  cycle = plan(List.filled(1_000_001, machine))
  expect cycle.machine_count() == 1_000_000 and cycle.time == 3_000_001 and cycle.idle == 0
}

// The tender's walking.

test "the tender of one machine doesn't walk" {
  expect figures(plan([Times { ..lathe, walk: 9000 }])) == Figures(600, [0], 500)
}

test "a long walk leaves out the machine that it leads to" {
  expect plan([lathe, Times { ..drill, walk: 9000 }, drill]).machine_count() == 2
}

test "a long walk to a machine outside the group doesn't shrink the group" {
  expect figures(plan(lathes([20, 600, 620]))) == Figures(600, [0, 0], 360)
}

test "in a line, the tender retraces its steps" {
  expect figures(plan(lathes([20, 20, 20, 20, 80]))) == Figures(600, [0, 0, 0, 0], 80)
  expect figures(plan(lathes([20, 20, 20, 20, 20, 20, 20, 20, 160])))
    == Figures(600, [0, 0, 0, 0], 80)
}

test "where a ring's list starts can change the plan" {
  expect figures(plan(lathes([900, 20]))) == Figures(600, [0], 500)
  expect figures(plan(lathes([20, 900]))) == Figures(600, [0, 0], 360)
}

test "the tender goes onward past a machine outside the group, if that's shorter" {
  expect figures(plan([Times { ..lathe, run: 520 }; 6])) == Figures(620, [0, 0, 0, 0, 0], 0)
}

// Times near the largest Int.

test "a cycle of the largest Int is planned exactly" {
  expect plan([longest]).time == most
  expect figures(plan([lathe, longest])) == Figures(most, [most - 600, 0], most - 122)
}

test "a cycle of one tenth more fails, and isn't cut down to a smaller group" {
  too_long = each(
    Times { ..longest, load: 2 },
    Times { ..longest, unload: 2 },
    Times { ..longest, run: longest.run + 1 },
  )

  expect plan([too_long]) fails CycleTooLong {}
  expect plan([lathe, too_long]) fails CycleTooLong {}
}

test "huge times outside the group don't spoil its answer" {
  expect figures(plan([Times { ..lathe, walk: most }, huge, huge])) == Figures(600, [0], 500)

  // Beside the lathe, a huge machine is in the group, and it's the cycle that's too long.
  expect plan([lathe, huge, huge]) fails CycleTooLong {}
}

test "walks that are too long to add up in an Int don't fail a plan" {
  expect figures(plan(lathes([20, most, most]))) == Figures(600, [0, 0], 360)
  expect figures(plan(lathes([20] + List.filled(999_999, most)))) == Figures(600, [0, 0], 360)
}
