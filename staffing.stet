// Splits a whole line among several tenders.
//
// A group's cycle never gets shorter when a neighbor joins it. So at a given pace, it's best for
// each tender in turn to take as many machines as it can, and a longer pace never needs more
// tenders. That lets a binary search find the shortest pace.

part of tending

// Who tends each machine of a line.
pub type Staffing {
  // The longest cycle time of any group.
  pub readonly pace: Tenths,
  // One for each tender, in walking order.
  pub readonly groups: List<Group>,
}

Staffing is Equal

pub fn Staffing.tender_count(self) -> Size { @groups.size }

// The neighboring machines that one tender serves.
pub type Group {
  // Its first machine's place in the list, counted from 0.
  pub readonly first: Size,
  pub readonly cycle: Cycle,
}

Group is Equal

// Some machines take longer than the takt to unload, load and run, so no crew could meet it.
pub data TaktTooShort {
  // The place of every such machine in the list, counted from 0, in order.
  places: List<Size>,
}

TaktTooShort is Shown {
  fn text(self) -> Text {
    "the takt is too short for the machines at these places, counted from 0: {@places}"
  }
}

// A number of tenders.
pub type Crew = Int where it >= 0

// There are machines to tend, and the crew is 0.
pub data NoCrew {}

NoCrew is Shown {
  fn text(self) -> Text { "a crew of 0 can't tend any machines" }
}

// Returns the fewest tenders whose pace is within the takt, at the shortest pace that they can
// keep.
//
// The machines and the lookup are as for `plan`.
pub fn staff_to_takt<Machine, E>(
  machines: [Machine],
  takt: Tenths,
  lookup: readonly fn(Machine) -> Times fails E,
) -> Staffing fails E | TaktTooShort {
  // No failure of the lookup's is ever swallowed, and none is made up.
  claim (succeeds or fails TaktTooShort(_)) == finds_all(machines, lookup)

  claim if succeeds { is_staffing_of(result, times_of(machines, lookup)) }
  claim if succeeds { is_best_to_takt(result, times_of(machines, lookup), takt) }
  claim if fails TaktTooShort(problem) {
    problem.places.size > 0 and problem.places == too_slow(times_of(machines, lookup), takt)
  }

  smallest_staffing(machines.map(lookup), takt)
}

// Returns the shortest pace that the crew can keep, with the fewest of its tenders that keep it.
//
// The machines and the lookup are as for `plan`.
pub fn staff_with_crew<Machine, E>(
  machines: [Machine],
  crew: Crew,
  lookup: readonly fn(Machine) -> Times fails E,
) -> Staffing fails E | NoCrew | CycleTooLong {
  // No failure of the lookup's is ever swallowed, and none is made up.
  claim (succeeds or fails NoCrew(_) or fails CycleTooLong(_)) == finds_all(machines, lookup)

  claim if succeeds { is_staffing_of(result, times_of(machines, lookup)) }
  claim if succeeds { is_best_with_crew(result, times_of(machines, lookup), crew) }
  claim if fails NoCrew(_) { crew == 0 and machines.size > 0 }
  claim if fails CycleTooLong(_) {
    crew > 0 and not can_keep(times_of(machines, lookup), crew, Int.max_value())
  }

  fastest_staffing(machines.map(lookup), crew)
}

fn smallest_staffing(machines: [Times], takt: Tenths) -> Staffing fails TaktTooShort {
  claim if succeeds { is_staffing_of(result, machines) }
  claim if succeeds { is_best_to_takt(result, machines, takt) }
  claim fails == any machine in machines { turnaround(machine) > takt }
  claim if fails TaktTooShort(problem) {
    problem.places.size > 0 and problem.places == too_slow(machines, takt)
  }

  claim never panics
  claim terminates

  places = slower_than(machines, takt)
  if not places.is_empty() { fail TaktTooShort { places } }

  line = Line.new(machines)
  line.staffing_at(line.shortest_pace(line.tenders_at(takt), takt))
}

fn slower_than(machines: [Times], takt: Tenths) -> List<Size> {
  claim result == too_slow(machines, takt)

  var places = List<Size>()
  for at, machine in machines {
    if machine.own_cycle() > takt { places.push(at) }
  }

  places
}

fn fastest_staffing(machines: [Times], crew: Crew) -> Staffing fails NoCrew | CycleTooLong {
  claim if succeeds { is_staffing_of(result, machines) }
  claim if succeeds { is_best_with_crew(result, machines, crew) }
  claim fails NoCrew(_) == (crew == 0 and machines.size > 0)
  claim fails CycleTooLong(_) == (crew > 0 and not can_keep(machines, crew, Int.max_value()))

  claim never panics
  claim terminates

  if crew == 0 and not machines.is_empty() { fail NoCrew {} }

  line = Line.new(machines)
  longest = Int.max_value()
  if line.slowest > longest or line.tenders_at(longest) > crew { fail CycleTooLong {} }

  line.staffing_at(line.shortest_pace(crew, longest))
}

// The search tries dozens of paces, so the machines' times are added up once, ahead of it.
type Line {
  machines: [Times],
  service_before: List<i128>,  // For each place in the list, and for its end.
  walk_before: List<i128>,
  route: i128,
  slowest: i128,
}
  claim @service_before.size == @machines.size + 1 and @walk_before.size == @machines.size + 1
  claim every at, service in @service_before { service == work_of(@machines[..at]) }
  claim every at, walk in @walk_before { walk == walk_of(@machines[..at]) }
  claim @route == walk_of(@machines)
  claim is_slowest(@slowest, @machines)

fn Line.new(machines: [Times]) -> Line {
  claim result.machines == machines

  var service_before: List<i128> = [0], walk_before: List<i128> = [0]
  for at, machine in machines {
    invariant service_before[at] <= at * 2 * Int.max_value()
      and walk_before[at] <= at * Int.max_value()

    service_before.push(service_before[at] + machine.unload + machine.load)
    walk_before.push(walk_before[at] + machine.walk)
  }

  Line {
    machines,
    service_before,
    walk_before,
    route: route_length(machines),
    slowest: longest_own_cycle(machines),
  }
}

// The work and walking of a tender who serves the machines from `first` up to `end`.
fn Line.busy(self, first: Size, end: Size) -> i128 {
  proved require first < end <= @machines.size
  claim result == workload_between(@machines, first, end)

  proof workload_from_totals(@machines, first, end)
  service = @service_before[end] - @service_before[first]
  way_out = @walk_before[end - 1] - @walk_before[first]
  Totals { service, way_out, route: @route }.busy()
}

// Gives each tender in turn as many machines as it can serve, at a pace that every machine can
// keep. Returns the place where each group starts, and then the end of the list.
fn Line.split(self, pace: Tenths) -> List<Size> {
  proved require @slowest <= pace
  claim is_split(result, @machines, pace) and is_full(result, @machines, pace)

  var bounds: List<Size> = [0], first = 0
  for end in 1..@machines.size + 1 {
    invariant bounds.size > 0 and bounds[0] == 0 and bounds[bounds.size - 1] == first
    invariant every at in 1..bounds.size { can_serve(@machines, bounds[at - 1], bounds[at], pace) }
    invariant is_full(bounds, @machines, pace)
    invariant if end <= @machines.size {
      can_serve(@machines, first, end, pace)
    } else {
      first == @machines.size
    }

    if end == @machines.size or @busy(first, end + 1) > pace {
      bounds.push(end)
      first = end
    }
  }

  bounds
}

fn Line.tenders_at(self, pace: Tenths) -> Size {
  proved require @slowest <= pace
  claim can_keep(@machines, result, pace) and not can_keep(@machines, result - 1, pace)

  bounds = @split(pace)
  proof full_split_is_smallest(bounds, @machines, pace)
  bounds.size - 1
}

// Returns the shortest pace that the crew can keep, given one that it can.
fn Line.shortest_pace(self, crew: Crew, known_pace: Tenths) -> Tenths {
  proved require can_keep(@machines, crew, known_pace)
  claim result <= known_pace
    and can_keep(@machines, crew, result)
    and not can_keep(@machines, crew, result - 1)

  var low = Int(@slowest), high = known_pace
  while low < high {
    invariant @slowest <= low <= high <= known_pace
    invariant can_keep(@machines, crew, high) and not can_keep(@machines, crew, low - 1)

    pace = low + (high - low) / 2
    if @tenders_at(pace) <= crew { high = pace } else { low = pace + 1 }
  }

  high
}

// Its callers pass a pace that so many tenders couldn't shorten, so some group takes just that
// long.
fn Line.staffing_at(self, pace: Tenths) -> Staffing {
  proved require @slowest <= pace
  claim result.pace == pace
    and tends_all(result, @machines)
    and has_largest_groups(result, @machines)
  claim not can_keep(@machines, result.groups.size - 1, pace)
  claim (any group in result.groups { group.cycle.time == pace })
    or (pace == 0 and @machines.size == 0)
    or can_keep(@machines, result.groups.size, pace - 1)

  bounds = @split(pace)
  proof full_split_is_smallest(bounds, @machines, pace)

  var groups = List<Group>()
  for at in 1..bounds.size {
    invariant groups.size == at - 1
    invariant every done, group in groups {
      group.first == bounds[done]
        and end_of(group) == bounds[done + 1]
        and is_group_of(group, @machines)
        and group.cycle.time <= pace
    }

    groups.push(@group(bounds[at - 1], bounds[at]))
  }

  Staffing { pace, groups }
}

// Either the slowest machine or the tender sets a group's time.
fn Line.group(self, first: Size, end: Size) -> Group {
  proved require can_serve(@machines, first, end, Int.max_value())
  claim result.first == first and end_of(result) == end and is_group_of(result, @machines)

  members = @machines[first..end]
  busy = @busy(first, end)
  time = Int(max(longest_own_cycle(members), busy))
  Group { first, cycle: Cycle.of(members, busy, time) }
}

fn longest_own_cycle(machines: [Times]) -> i128 {
  claim is_slowest(result, machines)

  var longest: i128 = 0
  for machine in machines { longest = max(longest, machine.own_cycle()) }
  longest
}

// The claims above are written in terms of these definitions, which call none of the code.

// The places of the machines that couldn't meet the takt even with a tender each.
pub spec fn too_slow(machines: [Times], takt: Int) -> [Int] {
  range_list(0, machines.size).filter(at => turnaround(machines[at]) > takt)
}

// The work and walking of a tender who serves the machines from `first` up to `end`. Its way onward
// passes the later machines, and then those before the group.
pub spec fn workload_between(machines: [Times], first: Int, end: Int) -> Int {
  require 0 <= first <= end <= machines.size

  workload(machines[first..end], machines[end..] + machines[..first])
}

// One tender can serve the machines from `first` up to `end` at this pace.
pub spec fn can_serve(machines: [Times], first: Int, end: Int, pace: Int) -> Bool {
  0 <= first < end <= machines.size
    and workload_between(machines, first, end) <= pace
    and every at in first..end { turnaround(machines[at]) <= pace }
}

// The bounds cut the whole list into groups, and each group's tender can keep this pace.
pub spec fn is_split(bounds: [Size], machines: [Times], pace: Int) -> Bool {
  bounds.size > 0
    and bounds[0] == 0
    and bounds[bounds.size - 1] == machines.size
    and every at in 1..bounds.size { can_serve(machines, bounds[at - 1], bounds[at], pace) }
}

// Some split among this many tenders, or fewer, keeps this pace.
pub spec fn can_keep(machines: [Times], crew: Int, pace: Int) -> Bool {
  pace >= 0
    and any bounds: List<Size> { bounds.size - 1 <= crew and is_split(bounds, machines, pace) }
}

// The place after a group's last machine.
pub spec fn end_of(group: Group) -> Int { group.first + group.cycle.waits.size }

// The group's cycle accounts for all of the tender's time and each machine's, and can't be any
// shorter.
pub spec fn is_group_of(group: Group, machines: [Times]) -> Bool {
  cycle = group.cycle
  group.first < end_of(group) <= machines.size
    and workload_between(machines, group.first, end_of(group)) + cycle.idle == cycle.time
    and (every at, wait in cycle.waits {
      turnaround(machines[group.first + at]) + wait == cycle.time
    })
    and (cycle.idle == 0 or any wait in cycle.waits { wait == 0 })
}

// Each group starts where the one before it ends, they cover the list, and none is behind the pace.
pub spec fn tends_all(staffing: Staffing, machines: [Times]) -> Bool {
  groups = staffing.groups
  if groups.size == 0 { return machines.size == 0 }

  groups[0].first == 0
    and (every at in 1..groups.size { groups[at].first == end_of(groups[at - 1]) })
    and end_of(groups[groups.size - 1]) == machines.size
    and every group in groups {
      is_group_of(group, machines) and group.cycle.time <= staffing.pace
    }
}

// Besides that, the pace is the longest group's time.
pub spec fn is_staffing_of(staffing: Staffing, machines: [Times]) -> Bool {
  tends_all(staffing, machines)
    and if machines.size == 0 {
      staffing.pace == 0
    } else {
      any group in staffing.groups { group.cycle.time == staffing.pace }
    }
}

// No split that keeps the pace ends its first group later, or its second, and so on.
pub spec fn has_largest_groups(staffing: Staffing, machines: [Times]) -> Bool {
  every bounds: List<Size> {
    if is_split(bounds, machines, staffing.pace) {
      every at, group in staffing.groups {
        at + 1 < bounds.size and bounds[at + 1] <= end_of(group)
      }
    }
  }
}

// No fewer tenders could meet the takt, and as many couldn't keep a shorter pace.
pub spec fn is_best_to_takt(staffing: Staffing, machines: [Times], takt: Int) -> Bool {
  staffing.pace <= takt
    and not can_keep(machines, staffing.groups.size - 1, takt)
    and not can_keep(machines, staffing.groups.size, staffing.pace - 1)
    and has_largest_groups(staffing, machines)
}

// The crew couldn't keep a shorter pace, and no fewer tenders could keep this one.
pub spec fn is_best_with_crew(staffing: Staffing, machines: [Times], crew: Int) -> Bool {
  staffing.groups.size <= crew
    and not can_keep(machines, crew, staffing.pace - 1)
    and not can_keep(machines, staffing.groups.size - 1, staffing.pace)
    and has_largest_groups(staffing, machines)
}

spec fn work_of(machines: [Times]) -> Int { machines.sum(machine => machine.unload + machine.load) }
spec fn walk_of(machines: [Times]) -> Int { machines.sum(machine => machine.walk) }

spec fn is_slowest(time: Int, machines: [Times]) -> Bool {
  (every machine in machines { turnaround(machine) <= time })
    and if machines.size == 0 {
      time == 0
    } else {
      any machine in machines { turnaround(machine) == time }
    }
}

// No group could take in the machine after it.
spec fn is_full(bounds: [Size], machines: [Times], pace: Int) -> Bool {
  every at in 1..bounds.size {
    not can_serve(machines, bounds[at - 1], bounds[at] + 1, pace)
  }
}
