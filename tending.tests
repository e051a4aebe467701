const lathe = Times { load: 60, unload: 40, run: 500, walk: 20 }
const drill = Times { load: 30, unload: 20, run: 250, walk: 35 }

test "the slowest machine sets the cycle, and a faster one waits" {
  expect cycle_of([drill, lathe]) == Cycle { time: 600, waits: [300, 0], idle: 395 }
}

test "the tender of one machine doesn't walk" {
  expect cycle_of([Times { ..lathe, walk: 9000 }]) == Cycle { time: 600, waits: [0], idle: 500 }
}

test "no machines take no time" { expect cycle_of([]) == Cycle { time: 0, waits: [], idle: 0 } }

test "a cycle may be as long as the largest Int, and no longer" {
  longest = Times { load: 1, unload: 1, run: Int.max_value() - 2, walk: 0 }
  expect cycle_of([longest]).time == Int.max_value()
  expect cycle_of([Times { ..longest, load: 2 }]) fails CycleTooLong {}
}
