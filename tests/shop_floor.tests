// Compares the package with a tender who is timed on a simulated shop floor, and knows no formula.
import tending { Times }

data Round { time: Int, waits: List<Int>, idle: Int }

type Way = back | onward

// Times the walk from a machine to the route's first, one stretch at a time.
fn walk_home(route: [Times], from: Int, way: Way) -> Int {
  var at = from, time = 0
  while at != 0 {
    match way {
      :back => {
        at -= 1
        time += route[at].walk
      }
      :onward => {
        time += route[at].walk
        at = (at + 1) % route.size
      }
    }
  }

  time
}

// Times one round. The tender serves each machine as soon as it can, and stands by one that's still
// running. The finishes are counted from the round's start, and afterward from the next one's.
fn go_round(group: [Times], walk_back: Int, edit finishes: [Int]) -> Round {
  var now = 0, waits = List<Int>(), idle = 0
  for at, machine in group {
    if now < finishes[at] {
      idle += finishes[at] - now
      now = finishes[at]
    }

    waits.push(now - finishes[at])
    now += machine.unload + machine.load
    finishes[at] = now + machine.run
    now += if at + 1 < group.size { machine.walk } else { walk_back }
  }

  for edit finish in finishes { finish -= now }
  Round { time: now, waits, idle }
}

// Returns the round that a group of this size settles into. That can take many rounds, since a
// machine that's nearly the slowest gains only a little in each.
fn watch(route: [Times], size: Int, way: Way) -> Round {
  walk_back = if size == 0 { 0 } else { walk_home(route, size - 1, way) }
  var finishes = List.filled(size, 0)
  loop {
    before = finishes
    round = go_round(route[..size], walk_back, edit finishes)
    if finishes == before { return round }
  }
}

// The tender has fallen behind if every machine has to wait for it, whichever way it returns.
fn keeps_up(route: [Times], size: Int) -> Bool {
  Way.all.any(way => watch(route, size, way).waits.has(0))
}

// The tender tries both ways, and keeps to the one that leaves it less to do.
fn best_round(route: [Times], size: Int) -> Round {
  back = watch(route, size, :back)
  onward = watch(route, size, :onward)
  if back.time - back.idle <= onward.time - onward.idle { back } else { onward }
}

fn expect_same_as_shop_floor(machines: [Times]) {
  cycle = tending.plan(machines, times => times)
  var size = machines.size
  while size > 0 and not keeps_up(machines, size) { size -= 1 }

  expect cycle.machine_count() == size
  expect Round { time: cycle.time, waits: cycle.waits, idle: cycle.idle }
    == best_round(machines, size)
  if size < machines.size {
    with_next = best_round(machines, size + 1)
    expect with_next.time > cycle.time and with_next.waits.all(wait => wait > 0)
  }
}

// The runs are longer than the other times, so that the groups come in many sizes.
test "generated cells run as planned" (drawn: List<(u8, u8, u16, u8)>) {
  expect_same_as_shop_floor(drawn.map(((load, unload, run, walk)) => Times {
    load,
    unload,
    run,
    walk,
  }))
}

test "a machine that's nearly the slowest ends up waiting" {
  quick = Times { load: 0, unload: 0, run: 7, walk: 0 }
  expect_same_as_shop_floor([quick, Times { ..quick, run: 8 }])
}

// Small times are full of ties and zeros.
test "every small cell runs as planned" {
  var kinds = List<Times>()
  for (load, unload) in [(0, 0), (1, 0), (0, 1), (1, 1)] {
    for run in [0, 1, 2, 4, 7] {
      for walk in [0, 1] { kinds.push(Times { load, unload, run, walk }) }
    }
  }

  for first in kinds {
    for second in kinds {
      for third in kinds { expect_same_as_shop_floor([first, second, third]) }
    }
  }
}

test "a whole ring of identical machines follows the textbook formula" {
  for run in 0..=400 {
    machine = Times { load: 7, unload: 5, run, walk: 3 }
    for size in 1..=40 {
      cycle = tending.plan(List.filled(size, machine), times => times)
      expect (cycle.machine_count() == size) == (size <= max(1, (12 + run) / (12 + 3)))
      expect cycle.time == 12 + run
    }
  }
}

test "part of a ring of identical machines is as large as the better way back allows" {
  for run in 0..=400 {
    machine = Times { load: 7, unload: 5, run, walk: 3 }
    retracing = 1 + run / (12 + 2 * 3)
    going_onward = (12 + run - 40 * 3) / 12
    cycle = tending.plan([machine; 40], times => times)
    expect cycle.machine_count() == max(retracing, going_onward)
  }
}
