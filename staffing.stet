// Splits a whole line among several tenders.
//
// A group's cycle never gets shorter when a neighbor joins it. So at a given pace, it's best for
// each tender in turn to take as many machines as it can, and a longer pace never needs more
// tenders. That lets a binary search find the shortest pace.

part of tending

// Who tends each machine of a line.
pub type Staffing {
  // The longest cycle time of any group.
  pub readonly pace: Tenths,
  // One for each tender, in walking order.
  pub readonly groups: List<Group>,
}

Staffing is Equal

pub fn Staffing.tender_count(self) -> Size { @groups.size }

// The neighboring machines that one tender serves.
pub type Group {
  // Its first machine's place in the list, counted from 0.
  pub readonly first: Size,
  pub readonly cycle: Cycle,
}

Group is Equal

// Some machines take longer than the takt to unload, load and run, so no crew could meet it.
pub data TaktTooShort {
  // The place of every such machine in the list, counted from 0, in order.
  places: List<Size>,
}

TaktTooShort is Shown {
  fn text(self) -> Text {
    "the takt is too short for the machines at these places, counted from 0: {@places}"
  }
}

// A number of tenders.
pub type Crew = Int where it >= 0

// There are machines to tend, and the crew is 0.
pub data NoCrew {}

NoCrew is Shown {
  fn text(self) -> Text { "a crew of 0 can't tend any machines" }
}

// Returns the fewest tenders whose pace is within the takt, at the shortest pace that they can
// keep.
//
// The machines and the lookup are as for `plan`.
pub fn staff_to_takt<Machine, E>(
  machines: [Machine],
  takt: Tenths,
  lookup: readonly fn(Machine) -> Times fails E,
) -> Staffing fails E | TaktTooShort {
  smallest_staffing(machines.map(lookup), takt)
}

// Returns the shortest pace that the crew can keep, with the fewest of its tenders that keep it.
//
// The machines and the lookup are as for `plan`.
pub fn staff_with_crew<Machine, E>(
  machines: [Machine],
  crew: Crew,
  lookup: readonly fn(Machine) -> Times fails E,
) -> Staffing fails E | NoCrew | CycleTooLong {
  fastest_staffing(machines.map(lookup), crew)
}

fn smallest_staffing(machines: [Times], takt: Tenths) -> Staffing fails TaktTooShort {
  places = slower_than(machines, takt)
  if not places.is_empty() { fail TaktTooShort { places } }

  line = Line.new(machines)
  line.staffing_at(line.shortest_pace(line.tenders_at(takt), takt))
}

fn slower_than(machines: [Times], takt: Tenths) -> List<Size> {
  var places = List<Size>()
  for at, machine in machines {
    if machine.own_cycle() > takt { places.push(at) }
  }

  places
}

fn fastest_staffing(machines: [Times], crew: Crew) -> Staffing fails NoCrew | CycleTooLong {
  if crew == 0 and not machines.is_empty() { fail NoCrew {} }

  line = Line.new(machines)
  longest = Int.max_value()
  if line.slowest > longest or line.tenders_at(longest) > crew { fail CycleTooLong {} }

  line.staffing_at(line.shortest_pace(crew, longest))
}

// The search tries up to 64 paces, so the machines' times are added up once, ahead of it.
type Line {
  machines: [Times],
  service_before: List<i128>,  // For each place in the list, and for its end.
  walk_before: List<i128>,
  route: i128,
  slowest: i128,
}

fn Line.new(machines: [Times]) -> Line {
  var service_before: List<i128> = [0], walk_before: List<i128> = [0], slowest: i128 = 0
  for at, machine in machines {
    service_before.push(service_before[at] + machine.unload + machine.load)
    walk_before.push(walk_before[at] + machine.walk)
    slowest = max(slowest, machine.own_cycle())
  }

  Line { machines, service_before, walk_before, route: route_length(machines), slowest }
}

// The work and walking of a tender who serves the machines from `first` up to `end`.
fn Line.busy(self, first: Size, end: Size) -> i128 {
  service = @service_before[end] - @service_before[first]
  way_out = @walk_before[end - 1] - @walk_before[first]
  Totals { service, way_out, route: @route }.busy()
}

// Gives each tender in turn as many machines as it can serve, at a pace that every machine can
// keep. Returns the place where each group starts, and then the end of the list.
fn Line.split(self, pace: Tenths) -> List<Size> {
  var bounds: List<Size> = [0], first = 0
  for end in 1..=@machines.size {
    if end == @machines.size or @busy(first, end + 1) > pace {
      bounds.push(end)
      first = end
    }
  }

  bounds
}

fn Line.tenders_at(self, pace: Tenths) -> Size { @split(pace).size - 1 }

// Returns the shortest pace that the crew can keep, given one that it can.
fn Line.shortest_pace(self, crew: Crew, known_pace: Tenths) -> Tenths {
  var low = Int(@slowest), high = known_pace
  while low < high {
    pace = low + (high - low) / 2
    if @tenders_at(pace) <= crew { high = pace } else { low = pace + 1 }
  }

  high
}

fn Line.staffing_at(self, pace: Tenths) -> Staffing {
  bounds = @split(pace)
  var groups = List<Group>()
  for at in 1..bounds.size {
    first = bounds[at - 1]
    groups.push(Group { first, cycle: cycle_of(@machines[first..bounds[at]], @route) })
  }

  Staffing { pace, groups }
}

// Either the slowest machine or the tender sets a group's time.
fn cycle_of(members: [Times], route: i128) -> Cycle {
  var group = Totals { route }
  for machine in members { group.add(machine) }
  group.cycle(members, Int(max(group.slowest, group.busy())))
}
