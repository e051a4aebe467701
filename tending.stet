// Works out how many machines one robot or operator, the tender, can serve.
//
// The tender goes round a group of machines in order. At each one it unloads the finished part,
// loads the next and walks on, while the machine runs unattended.

pub module

// A length of time, in tenths of a second.
pub type Tenths = Int where it >= 0

// One machine's times.
pub data Times {
  load: Tenths,
  unload: Tenths,
  run: Tenths,   // Unattended.
  walk: Tenths,  // To the next machine, or back to the first if this one ends the group.
}

// One round of a group of machines, which repeats.
pub type Cycle {
  pub readonly time: Tenths,
  // How long each machine stands finished before its service starts, in walking order.
  pub readonly waits: List<Tenths>,
  // How long the tender neither works nor walks.
  pub readonly idle: Tenths,
}

Cycle is Equal

// The group is this many machines from the start of the walking order.
pub fn Cycle.machine_count(self) -> Size { @waits.size }

// The cycle's time is more than an Int can hold.
pub data CycleTooLong {}

CycleTooLong is Shown {
  fn text(self) -> Text { "the cycle is too long to count in tenths of a second" }
}

// Returns the cycle of the largest group, from the first machine on, that one tender can serve.
//
// The machines are in walking order, and can be names, numbers or records of your own. The lookup
// is asked about each of them once, in that order. If it fails, this fails in the same way.
pub fn plan<Machine, E>(machines: [Machine], lookup: readonly fn(Machine) -> Times fails E) -> Cycle
    fails E | CycleTooLong {
  largest_cycle(machines.map(lookup))
}

// The time from one service of a machine to the next, if it never waits.
fn Times.own_cycle(self) -> i128 { i128(@unload) + @load + @run }

// What a group of machines asks of its tender. The sums are wide enough for any list of any times.
type Group { size: Size = 0, service: i128 = 0, walking: i128 = 0, slowest: i128 = 0 }

fn Group.add(edit self, machine: Times) {
  @size += 1
  @service += i128(machine.unload) + machine.load
  @walking += machine.walk
  @slowest = max(@slowest, machine.own_cycle())
}

// The tender's work and walking in one round. With only one machine, it has nowhere to walk to.
fn Group.busy(self) -> i128 {
  if @size > 1 { @service + @walking } else { @service }
}

// Whether the tender gets round in the time that the slowest machine takes.
fn Group.fits(self) -> Bool { @busy() <= @slowest }

// A group that doesn't fit may fit again once a slower machine joins, so this tries every size.
fn largest_group(machines: [Times]) -> Group {
  var group = Group {}, largest = Group {}
  for machine in machines {
    group.add(machine)
    if group.fits() { largest = group }
  }

  largest
}

// Returns the cycle of the largest group, from the first machine on, that the tender keeps up with.
fn largest_cycle(machines: [Times]) -> Cycle fails CycleTooLong {
  group = largest_group(machines)
  time = Int.of(group.slowest) else fail CycleTooLong {}
  waits = machines[..group.size].map(machine => Tenths(Int(time - machine.own_cycle())))
  Cycle { time, waits, idle: Int(time - group.busy()) }
}
