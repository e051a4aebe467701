// Splits a whole line among several tenders.
//
// A group's cycle never gets shorter when a neighbor joins it. So at a given pace, it's best for
// each tender in turn to take as many machines as it can, and a longer pace never needs more
// tenders. That lets a binary search find the shortest pace.

part of tending

// Who tends each machine of a line.
pub type Staffing {
  // The longest cycle time of any group.
  pub readonly pace: Tenths,
  // One for each tender, in walking order.
  pub readonly groups: List<Group>,
}

Staffing is Equal

pub fn Staffing.tender_count(self) -> Size { @groups.size }

// The neighboring machines that one tender serves.
pub type Group {
  // Its first machine's place in the list, counted from 0.
  pub readonly first: Size,
  pub readonly cycle: Cycle,
}

Group is Equal

// Some machines take longer than the takt to unload, load and run, so no crew could meet it.
pub data TaktTooShort {
  // The place of every such machine in the list, counted from 0, in order.
  places: List<Size>,
}

TaktTooShort is Shown {
  fn text(self) -> Text {
    "the takt is too short for the machines at these places, counted from 0: {@places}"
  }
}

// A number of tenders.
pub type Crew = Int where it >= 0

// There are machines to tend, and the crew is 0.
pub data NoCrew {}

NoCrew is Shown {
  fn text(self) -> Text { "a crew of 0 can't tend any machines" }
}

// Returns the fewest tenders whose pace is within the takt, at the shortest pace that they can
// keep.
//
// The machines and the lookup are as for `plan`.
pub fn staff_to_takt<Machine, E>(
  machines: [Machine],
  takt: Tenths,
  lookup: readonly fn(Machine) -> Times fails E,
) -> Staffing fails E | TaktTooShort {
  smallest_staffing(machines.map(lookup), takt)
}

// Returns the shortest pace that the crew can keep, with the fewest of its tenders that keep it.
//
// The machines and the lookup are as for `plan`.
pub fn staff_with_crew<Machine, E>(
  machines: [Machine],
  crew: Crew,
  lookup: readonly fn(Machine) -> Times fails E,
) -> Staffing fails E | NoCrew | CycleTooLong {
  fastest_staffing(machines.map(lookup), crew)
}

fn smallest_staffing(machines: [Times], takt: Tenths) -> Staffing fails TaktTooShort {
  // A tender for each machine would meet the takt, unless a machine is too slow by itself.
  fewest = split(machines, machines.size, takt)
    else fail TaktTooShort { places: slower_than(machines, takt) }

  staffing_of(machines, fastest_split(machines, fewest.size - 1, fewest, takt))
}

fn slower_than(machines: [Times], takt: Tenths) -> List<Size> {
  var places = List<Size>()
  for at, machine in machines {
    if machine.own_cycle() > takt { places.push(at) }
  }

  places
}

fn fastest_staffing(machines: [Times], crew: Crew) -> Staffing fails NoCrew | CycleTooLong {
  if crew == 0 and not machines.is_empty() { fail NoCrew {} }

  longest = Int.max_value()
  fewest = split(machines, crew, longest) else fail CycleTooLong {}
  staffing_of(machines, fastest_split(machines, crew, fewest, longest))
}

// Returns the split with the shortest pace that the crew can keep, given its split at some pace.
fn fastest_split(
  machines: [Times],
  crew: Crew,
  take known: List<Size>,
  known_pace: Tenths,
) -> List<Size> {
  var best = known, low = 0, high = known_pace
  while low < high {
    pace = low + (high - low) / 2
    if split(machines, crew, pace) is some(bounds) {
      best = bounds
      high = pace
    } else {
      low = pace + 1
    }
  }

  best
}

// Gives each tender in turn as many machines as it can serve at this pace. Returns the split's
// bounds, which are the place where each group starts and then the end of the list, or none if the
// crew can't keep the pace.
fn split(machines: [Times], crew: Crew, pace: Tenths) -> List<Size>? {
  route = route_length(machines)
  var bounds: List<Size> = [0], first = 0
  while first < machines.size {
    size = most_within(machines[first..], route, pace)
    if size == 0 or bounds.size > crew { return none }

    first += size
    bounds.push(first)
  }

  bounds
}

// How many of these machines, from the first on, one tender can serve at this pace.
fn most_within(machines: [Times], route: i128, pace: Tenths) -> Size {
  var group = Totals { route }
  for at, machine in machines {
    group.add(machine)
    if group.cycle_time() > pace { return at }
  }

  machines.size
}

// In a staffing, either the slowest machine or the tender may set a group's time.
fn Totals.cycle_time(self) -> i128 { max(@slowest, @busy()) }

fn staffing_of(machines: [Times], bounds: [Size]) -> Staffing {
  route = route_length(machines)
  var groups = List<Group>(), pace = 0
  for at in 1..bounds.size {
    first = bounds[at - 1]
    cycle = cycle_of(machines[first..bounds[at]], route)
    pace = max(pace, cycle.time)
    groups.push(Group { first, cycle })
  }

  Staffing { pace, groups }
}

fn cycle_of(members: [Times], route: i128) -> Cycle {
  var group = Totals { route }
  for machine in members { group.add(machine) }
  group.cycle(members, Int(group.cycle_time()))
}
