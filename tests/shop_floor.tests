// Compares the package with a tender who is timed on a simulated shop floor, and knows no formula.
import tending { BeatTooShort, Cycle, Staffing, TaktTooShort, Times }
import ./helpers { Figures, figures, plan, to_takt, with_crew }

// The simulated tender. It checks the package, so it must call none of its code or definitions.

type Way = back | onward

// Times the walk from a machine to the route's first, one stretch at a time.
fn walk_home(route: [Times], from: Int, way: Way) -> Int {
  var at = from, time = 0
  while at != 0 {
    match way {
      :back => {
        at -= 1
        time += route[at].walk
      }
      :onward => {
        time += route[at].walk
        at = (at + 1) % route.size
      }
    }
  }

  time
}

// Times one round. The tender serves each machine as soon as it can, and stands by one that's still
// running. If it's back before the next beat, it stands until then. The finishes are counted from
// the round's start, and afterward from the next one's.
fn go_round(group: [Times], walk_back: Int, beat: Int, edit finishes: [Int]) -> Figures {
  var now = 0, waits = List<Int>(), idle = 0
  for at, machine in group {
    if now < finishes[at] {
      idle += finishes[at] - now
      now = finishes[at]
    }

    waits.push(now - finishes[at])
    now += machine.unload + machine.load
    finishes[at] = now + machine.run
    now += if at + 1 < group.size { machine.walk } else { walk_back }
  }

  if now < beat {
    idle += beat - now
    now = beat
  }

  for edit finish in finishes { finish -= now }
  Figures { time: now, waits, idle }
}

// Returns the round that a group of this size settles into. That can take many rounds, since a
// machine that's nearly the slowest gains only a little in each.
fn watch(route: [Times], size: Int, way: Way, beat: Int = 0) -> Figures {
  walk_back = if size == 0 { 0 } else { walk_home(route, size - 1, way) }
  var finishes = List.filled(size, 0)
  loop {
    before = finishes
    round = go_round(route[..size], walk_back, beat, edit finishes)
    if finishes == before { return round }
  }
}

// The tender has fallen behind if every machine has to wait for it, whichever way it returns.
fn keeps_up(route: [Times], size: Int) -> Bool {
  Way.all.any(way => watch(route, size, way).waits.has(0))
}

// The tender tries both ways, and keeps to the one that leaves it less to do.
fn best_round(route: [Times], size: Int, beat: Int = 0) -> Figures {
  back = watch(route, size, :back, beat)
  onward = watch(route, size, :onward, beat)
  if back.time - back.idle <= onward.time - onward.idle { back } else { onward }
}

// The machines that it's tried on.

// A machine's load, unload, run and walk.
type Drawn<Run> = (u8, u8, Run, u8)

// The number of splits doubles with each machine, so these lists are short.
type FewDrawn = List<Drawn<u8>> where it.size <= 8

// The runs are longer than the other times, so that the groups come in many sizes.
fn times_from(drawn: Drawn<u16>, run_scale: Int = 1) -> Times {
  (load, unload, run, walk) = drawn
  Times { load, unload, run: Int(run) * run_scale, walk }
}

fn line_from(drawn: [Drawn<u8>]) -> List<Times> {
  drawn.map(numbers => times_from(numbers, run_scale: 4))
}

// Every list of this many machines, each of which is one of these kinds.
fn all_lists(kinds: [Times], size: Int) -> List<List<Times>> {
  if size == 0 { return [[]] }

  all_lists(kinds, size - 1).flat_map(start => kinds.map(kind => start + [kind]))
}

// Small times are full of ties and zeros.
fn small_cells() -> List<List<Times>> {
  var kinds = List<Times>()
  for (load, unload) in [(0, 0), (1, 0), (0, 1), (1, 1)] {
    for run in [0, 1, 2, 4, 7] {
      for walk in [0, 1] { kinds.push(Times { load, unload, run, walk }) }
    }
  }

  all_lists(kinds, 3)
}

// These have fewer kinds, since a line has more to try. Their long walk makes the way onward the
// shorter one.
fn small_lines(size: Int) -> List<List<Times>> {
  var kinds = List<Times>()
  for (load, run) in [(0, 0), (1, 0), (1, 3)] {
    for walk in [0, 1, 4] { kinds.push(Times { load, unload: 0, run, walk }) }
  }

  all_lists(kinds, size)
}

test "no small cell or line is left out" {
  expect Set.of(small_cells()).size == 40 * 40 * 40
  expect Set.of(small_lines(4)).size == 9 * 9 * 9 * 9
}

// Plans.

fn expect_same_as_shop_floor(machines: [Times]) {
  cycle = plan(machines)
  var size = machines.size
  while size > 0 and not keeps_up(machines, size) { size -= 1 }

  expect cycle.machine_count() == size
  expect figures(cycle) == best_round(machines, size)
  if size < machines.size {
    with_next = best_round(machines, size + 1)
    expect with_next.time > cycle.time and with_next.waits.all(wait => wait > 0)
  }
}

test "generated cells run as planned" (drawn: List<Drawn<u16>>) {
  expect_same_as_shop_floor(drawn.map(numbers => times_from(numbers)))
}

test "a machine that's nearly the slowest ends up waiting" {
  quick = Times { load: 0, unload: 0, run: 7, walk: 0 }
  expect_same_as_shop_floor([quick, Times { ..quick, run: 8 }])
}

test "every small cell runs as planned" {
  for machines in small_cells() { expect_same_as_shop_floor(machines) }
}

test "a whole ring of identical machines follows the textbook formula" {
  for run in 0..=400 {
    machine = Times { load: 7, unload: 5, run, walk: 3 }
    for size in 1..=40 {
      cycle = plan(List.filled(size, machine))
      expect (cycle.machine_count() == size) == (size <= max(1, (12 + run) / (12 + 3)))
      expect cycle.time == 12 + run
    }
  }
}

test "part of a ring of identical machines is as large as the better way back allows" {
  for run in 0..=400 {
    machine = Times { load: 7, unload: 5, run, walk: 3 }
    retracing = 1 + run / (12 + 2 * 3)
    going_onward = (12 + run - 40 * 3) / 12
    cycle = plan([machine; 40])
    expect cycle.machine_count() == max(retracing, going_onward)
  }
}

// Staffings.

// One way to share a line: each tender's first place, and the round that it settles into.
data Split { firsts: List<Int> = [], rounds: List<Figures> = [] }

fn Split.pace(self) -> Int { @rounds.map(round => round.time).max() else 0 }

fn Split.of(staffing: Staffing) -> Split {
  Split {
    firsts: staffing.groups.map(group => group.first),
    rounds: staffing.groups.map(group => figures(group.cycle)),
  }
}

// Times every split of the machines from this place on. Those with a larger first group come first,
// then those with a larger second, and so on.
fn all_splits(machines: [Times], first: Int) -> List<Split> {
  if first == machines.size { return [Split {}] }

  route = machines[first..] + machines[..first]
  var splits = List<Split>()
  for end in reverse first + 1..=machines.size {
    round = best_round(route, end - first)
    for rest in all_splits(machines, end) {
      splits.push(Split { firsts: [first] + rest.firsts, rounds: [round] + rest.rounds })
    }
  }

  splits
}

// Tries every crew, and every takt at which the answer could change.
fn expect_best_of_all_splits(machines: [Times]) {
  splits = all_splits(machines, 0)
  for crew in 1..=machines.size + 1 {
    staffing = with_crew(machines, crew)
    allowed = splits.filter(split => split.firsts.size <= crew)
    expect Split.of(staffing) == allowed.min_by(split => (split.pace(), split.firsts.size))
    expect staffing.pace == Split.of(staffing).pace()
  }

  for takt in Set.of(splits.flat_map(split => [split.pace(), max(split.pace() - 1, 0)])) {
    allowed = splits.filter(split => split.pace() <= takt)
    if allowed.min_by(split => (split.firsts.size, split.pace())) is some(best) {
      staffing = to_takt(machines, takt)
      expect Split.of(staffing) == best and staffing.pace == best.pace()
    } else {
      places = List
        .filled_by(machines.size, at => at)
        .filter(at => best_round(machines[at..], 1).time > takt)
      expect to_takt(machines, takt) fails TaktTooShort(problem) and problem.places == places
    }
  }
}

test "a generated line gets the best of all its splits" (drawn: FewDrawn) {
  expect_best_of_all_splits(line_from(drawn))
}

test "every small line gets the best of all its splits" {
  for machines in small_lines(4) { expect_best_of_all_splits(machines) }
}

// Beats.

// The cycle is that of a tender who starts at the route's first machine. A tender who misses the
// beat settles into the shortest round that it can keep.
fn expect_cycle_at_beat(cycle: Cycle, route: [Times], beat: Int) {
  round = best_round(route, cycle.machine_count(), beat)
  if round.time == beat {
    expect figures(cycle.at_beat(beat)) == round
  } else {
    expect cycle.at_beat(beat) fails BeatTooShort(problem) and problem.shortest == round.time
  }
}

fn expect_staffing_at_beat(staffing: Staffing, machines: [Times], beat: Int) {
  var timed = Split {}
  for group in staffing.groups {
    route = machines[group.first..] + machines[..group.first]
    expect_cycle_at_beat(group.cycle, route, beat)
    timed.firsts.push(group.first)
    timed.rounds.push(best_round(route, group.cycle.machine_count(), beat))
  }

  if timed.pace() == beat {
    expect Split.of(staffing.at_beat(beat)) == timed and staffing.at_beat(beat).pace == beat
  } else {
    expect staffing.at_beat(beat) fails BeatTooShort(problem) and problem.shortest == timed.pace()
  }
}

// A time, and the beats on either side of it.
fn beats_near(time: Int) -> List<Int> { [max(time - 1, 0), time, time + 1] }

// Tries the plan and every crew's staffing, both as they come and after a longer beat.
fn expect_same_at_beats(machines: [Times], other_beat: Int) {
  cycle = plan(machines)
  for beat in beats_near(cycle.time) + [other_beat] {
    expect_cycle_at_beat(cycle, machines, beat)
    expect_cycle_at_beat(cycle.at_beat(cycle.time + other_beat), machines, beat)
  }

  for crew in 1..=machines.size {
    staffing = with_crew(machines, crew)
    for beat in staffing.groups.flat_map(group => beats_near(group.cycle.time)) + [other_beat] {
      expect_staffing_at_beat(staffing, machines, beat)
      expect_staffing_at_beat(staffing.at_beat(staffing.pace + other_beat), machines, beat)
    }
  }
}

// With no machines, there's no round to time.
test "a generated line runs at a beat as shown" (drawn: FewDrawn, last: Drawn<u8>, beat: u16) {
  expect_same_at_beats(line_from(drawn + [last]), beat)
}

test "every small line runs at a beat as shown" {
  for machines in small_lines(3) { expect_same_at_beats(machines, 5) }
}
