// Works out how many machines one robot or operator, the tender, can serve. staffing.stet splits a
// whole line among several tenders, and beat.stet shows either answer at the line's beat.
// definitions.stet has the terms that their claims use.
//
// The tender goes round a group of machines in order. At each one it unloads the finished part,
// loads the next and walks on, while the machine runs unattended. From the last, it returns to the
// first by the shorter way: back over its steps, or onward round the route.

pub module

part staffing, search, beat, definitions, proofs/search_lemmas

must not panic

// A length of time, in tenths of a second.
pub type Tenths = Int where it >= 0

// One machine's times.
pub data Times {
  load: Tenths,
  unload: Tenths,
  run: Tenths,   // Unattended.
  walk: Tenths,  // To the next machine in the list, or from the list's last to its first.
}

// One round of a group of machines, which repeats.
pub type Cycle {
  pub readonly time: Tenths,
  // How long each machine stands finished before its service starts, in walking order.
  pub readonly waits: List<Tenths>,
  // How long the tender neither works nor walks.
  pub readonly idle: Tenths,
}
  claim @idle <= @time and every wait in @waits { wait <= @time }

Cycle is Equal

// How many machines are in the group. A plan's are the first ones in the list.
pub fn Cycle.machine_count(self) -> Size { @waits.size }

// The cycle's time is more than an Int can hold.
pub data CycleTooLong {}

CycleTooLong is Shown {
  fn text(self) -> Text { "the cycle is too long to count in tenths of a second" }
}

// Returns the cycle of the largest group, from the first machine on, that one tender can serve.
//
// The machines are in walking order, and can be names, numbers or records of your own. The lookup
// is asked about each of them once, in that order. If it fails, this fails in the same way.
pub fn plan<Machine, E>(machines: [Machine], lookup: readonly fn(Machine) -> Times fails E) -> Cycle
    fails E | CycleTooLong {
  // No failure of the lookup's is ever swallowed, and none is made up.
  claim (succeeds or fails CycleTooLong(_)) == finds_all(machines, lookup)

  claim if succeeds { is_cycle_of(result, times_of(machines, lookup)) }
  claim if succeeds {
    is_largest_group(result.machine_count(), times_of(machines, lookup))
  }

  claim if fails CycleTooLong(_) { is_too_long(times_of(machines, lookup)) }

  largest_cycle(machines.map(lookup))
}

// The time from one service of a machine to the next, if it never waits. The definitions have this
// too, as `turnaround`. It's written twice on purpose, so that each checks the other.
fn Times.own_cycle(self) -> i128 { i128(@unload) + @load + @run }

// What a group of machines asks of its tender. The sums are wide enough for any list of any times.
type Round {
  service: i128,
  way_out: i128,  // The walk from the group's first machine to its last.
  route: i128,    // The walk round all the machines, in the group or not.
}

// The tender retraces its steps, or walks the rest of the route if that's shorter.
fn Round.way_back(self) -> i128 { min(@way_out, @route - @way_out) }

// The tender's work and walking. Like `own_cycle`, it's written twice on purpose: the definitions
// have it as `workload`.
fn Round.busy(self) -> i128 { @service + @way_out + @way_back() }

// A round of these machines that takes `time`, of which the tender works and walks for `busy`.
fn Cycle.of(members: [Times], busy: i128, time: Tenths) -> Cycle {
  proved require 0 <= busy <= time and every machine in members { turnaround(machine) <= time }

  waits = members.map(machine => Tenths(Int(time - machine.own_cycle())))
  Cycle { time, waits, idle: Int(time - busy) }
}

// A group of the list's first machines, whose tender gets round in the time that the slowest takes.
type Fit { size: Size, busy: i128, slowest: i128 }

// A group that doesn't fit may fit again once a slower machine joins, so this tries every size.
fn largest_group(machines: [Times]) -> Fit {
  claim is_largest_group(result.size, machines)
  claim result.busy == workload(machines[..result.size], machines[result.size..])
  claim is_slowest(result.slowest, machines[..result.size])

  var round = Round { service: 0, way_out: 0, route: machines.sum(machine => i128(machine.walk)) }
  var slowest: i128 = 0
  var largest = Fit { size: 0, busy: 0, slowest: 0 }
  for at, machine in machines {
    invariant round.service == work_of(machines[..at]) and round.way_out == walk_of(machines[..at])
    invariant is_slowest(slowest, machines[..at])

    round.service += i128(machine.unload) + machine.load
    slowest = max(slowest, machine.own_cycle())
    busy = round.busy()
    if busy <= slowest { largest = Fit { size: at + 1, busy, slowest } }

    // This walk is only on the way out of a group that has the next machine too.
    round.way_out += machine.walk
  }

  largest
}

// Returns the cycle of the largest group, from the first machine on, that the tender keeps up with.
fn largest_cycle(machines: [Times]) -> Cycle fails CycleTooLong {
  claim if succeeds { is_cycle_of(result, machines) }
  claim if succeeds { is_largest_group(result.machine_count(), machines) }
  claim if fails { is_too_long(machines) }

  claim never panics
  claim terminates

  group = largest_group(machines)
  time = Int.of(group.slowest) else fail CycleTooLong {}
  Cycle.of(machines[..group.size], group.busy, time)
}
