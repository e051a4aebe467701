const lathe = Times { load: 60, unload: 40, run: 500, walk: 20 }
const drill = Times { load: 30, unload: 20, run: 250, walk: 35 }

test "the slowest machine sets the cycle, and a faster one waits" {
  expect largest_cycle([drill, lathe]) == Cycle { time: 600, waits: [300, 0], idle: 395 }
}

test "the tender of one machine doesn't walk" {
  expect largest_cycle([Times { ..lathe, walk: 9000 }])
    == Cycle { time: 600, waits: [0], idle: 500 }
}

test "no machines take no time" {
  expect largest_cycle([]) == Cycle { time: 0, waits: [], idle: 0 }
}

test "a cycle may be as long as the largest Int, and no longer" {
  longest = Times { load: 1, unload: 1, run: Int.max_value() - 2, walk: 0 }
  expect largest_cycle([longest]).time == Int.max_value()
  expect largest_cycle([Times { ..longest, load: 2 }]) fails CycleTooLong {}
}

test "the group ends where the tender would fall behind" {
  // In a whole ring each lathe takes 120 of the tender's time, so five fill the cycle exactly.
  expect largest_cycle([lathe; 5]) == Cycle { time: 600, waits: [0, 0, 0, 0, 0], idle: 0 }
  expect largest_cycle([lathe; 9]) == Cycle { time: 600, waits: [0, 0, 0, 0], idle: 80 }
}

test "one tenth too many leaves a machine out" {
  cycle = largest_cycle([lathe, lathe, lathe, lathe, Times { ..lathe, walk: 21 }])
  expect cycle == Cycle { time: 600, waits: [0, 0, 0, 0], idle: 99 }
}

test "a slow machine makes room for one that didn't fit before it" {
  expect largest_cycle([drill; 4]).machine_count() == 3

  cycle = largest_cycle([drill, drill, drill, drill, lathe])
  expect cycle == Cycle { time: 600, waits: [300, 300, 300, 300, 0], idle: 140 }
}

test "a machine that doesn't fit isn't skipped for one that would" {
  bench = Times { load: 250, unload: 250, run: 0, walk: 0 }
  expect largest_cycle([lathe, bench, drill]).machine_count() == 1
}

test "a long walk leaves out the machine that it leads to" {
  expect largest_cycle([lathe, Times { ..drill, walk: 9000 }, drill]).machine_count() == 2
}

test "machines that never run unattended get a tender each" {
  bench = Times { load: 50, unload: 50, run: 0, walk: 0 }
  expect largest_cycle([bench, bench]) == Cycle { time: 100, waits: [0], idle: 0 }
}

test "huge times outside the group don't spoil its answer" {
  most = Int.max_value()
  huge = Times { load: most, unload: most, run: most, walk: most }
  expect largest_cycle([Times { ..lathe, walk: most }, huge, huge])
    == Cycle { time: 600, waits: [0], idle: 500 }

  // Beside the lathe, a huge machine is in the group, and it's the cycle that's too long.
  expect largest_cycle([lathe, huge, huge]) fails CycleTooLong {}
}
