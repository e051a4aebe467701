// Finds the best split of a line, for staffing.stet.
//
// A group's cycle never gets shorter when a neighbor joins it. So at a given pace, it's best for
// each tender in turn to take as many machines as it can, and a longer pace never needs more
// tenders. That lets a binary search find the shortest pace.

part of tending

// This is `staff_to_takt`, once the times have been looked up.
fn smallest_staffing(machines: [Times], takt: Tenths) -> Staffing fails TaktTooShort {
  claim if succeeds { is_staffing_of(result, machines) }
  claim if succeeds { is_best_to_takt(result, machines, takt) }
  claim fails == any machine in machines { turnaround(machine) > takt }
  claim if fails TaktTooShort(problem) {
    problem.places.size > 0 and problem.places == too_slow(machines, takt)
  }

  claim never panics
  claim terminates

  places = slower_than(machines, takt)
  if not places.is_empty() { fail TaktTooShort { places } }

  line = Line.new(machines)
  line.staffing_at(line.shortest_pace(line.tenders_at(takt), takt))
}

fn slower_than(machines: [Times], takt: Tenths) -> List<Size> {
  claim result == too_slow(machines, takt)

  var places = List<Size>()
  for at, machine in machines {
    if machine.own_cycle() > takt { places.push(at) }
  }

  places
}

// This is `staff_with_crew`, once the times have been looked up.
fn fastest_staffing(machines: [Times], crew: Crew) -> Staffing fails NoCrew | CycleTooLong {
  claim if succeeds { is_staffing_of(result, machines) }
  claim if succeeds { is_best_with_crew(result, machines, crew) }
  claim fails NoCrew(_) == (crew == 0 and machines.size > 0)
  claim fails CycleTooLong(_) == (crew > 0 and not can_keep(machines, crew, Int.max_value()))

  claim never panics
  claim terminates

  if crew == 0 and not machines.is_empty() { fail NoCrew {} }

  line = Line.new(machines)
  longest = Int.max_value()
  if line.slowest > longest or line.tenders_at(longest) > crew { fail CycleTooLong {} }

  line.staffing_at(line.shortest_pace(crew, longest))
}

// The search tries dozens of paces, so the machines' times are added up once, ahead of it.
type Line {
  machines: [Times],
  service_before: List<i128>,  // For each place in the list, and for its end.
  walk_before: List<i128>,
  // The last of `walk_before`. Reading it from there each time makes short lines slower to staff.
  route: i128,
  slowest: i128,
}
  claim @service_before.size == @machines.size + 1 and @walk_before.size == @machines.size + 1
  claim every at, service in @service_before { service == work_of(@machines[..at]) }
  claim every at, walk in @walk_before { walk == walk_of(@machines[..at]) }
  claim @route == walk_of(@machines)
  claim is_slowest(@slowest, @machines)

fn Line.new(machines: [Times]) -> Line {
  claim result.machines == machines

  var service_before: List<i128> = [0], walk_before: List<i128> = [0]
  for at, machine in machines {
    // Each machine adds at most two Ints to a total. With a list's limit on its size, that shows
    // that the totals can't overflow an i128.
    invariant service_before[at] <= at * 2 * Int.max_value()
      and walk_before[at] <= at * Int.max_value()

    service_before.push(service_before[at] + machine.unload + machine.load)
    walk_before.push(walk_before[at] + machine.walk)
  }

  route = walk_before[machines.size]
  Line { machines, service_before, walk_before, route, slowest: longest_own_cycle(machines) }
}

// The work and walking of a tender who serves the machines from `first` up to `end`.
fn Line.busy(self, first: Size, end: Size) -> i128 {
  proved require first < end <= @machines.size
  claim result == workload_between(@machines, first, end)

  proof workload_from_totals(@machines, first, end)
  service = @service_before[end] - @service_before[first]
  way_out = @walk_before[end - 1] - @walk_before[first]
  Round { service, way_out, route: @route }.busy()
}

// Gives each tender in turn as many machines as it can serve, at a pace that every machine can
// keep. Returns the place where each group starts, and then the end of the list.
fn Line.split(self, pace: Tenths) -> List<Size> {
  proved require @slowest <= pace
  claim is_split(result, @machines, pace) and is_full(result, @machines, pace)

  var bounds: List<Size> = [0], first = 0
  for end in 1..@machines.size + 1 {
    invariant bounds.size > 0 and bounds[0] == 0 and bounds[bounds.size - 1] == first
    invariant every at in 1..bounds.size { can_serve(@machines, bounds[at - 1], bounds[at], pace) }
    invariant is_full(bounds, @machines, pace)
    invariant if end <= @machines.size {
      can_serve(@machines, first, end, pace)
    } else {
      first == @machines.size
    }

    if end == @machines.size or @busy(first, end + 1) > pace {
      bounds.push(end)
      first = end
    }
  }

  bounds
}

// Returns the fewest tenders that can keep this pace.
fn Line.tenders_at(self, pace: Tenths) -> Size {
  proved require @slowest <= pace
  claim can_keep(@machines, result, pace) and not can_keep(@machines, result - 1, pace)

  bounds = @split(pace)
  proof full_split_is_smallest(bounds, @machines, pace)
  bounds.size - 1
}

// Returns the shortest pace that the crew can keep, given one that it can.
fn Line.shortest_pace(self, crew: Crew, known_pace: Tenths) -> Tenths {
  proved require can_keep(@machines, crew, known_pace)
  claim result <= known_pace
    and can_keep(@machines, crew, result)
    and not can_keep(@machines, crew, result - 1)

  var low = Int(@slowest), high = known_pace
  while low < high {
    invariant @slowest <= low <= high <= known_pace
    invariant can_keep(@machines, crew, high) and not can_keep(@machines, crew, low - 1)

    pace = low + (high - low) / 2
    if @tenders_at(pace) <= crew { high = pace } else { low = pace + 1 }
  }

  high
}

// Returns the staffing with the fewest tenders that keep this pace, and with the largest first
// groups. Its `pace` is the one that's passed, so that has to be the shortest that so many tenders
// can keep.
fn Line.staffing_at(self, pace: Tenths) -> Staffing {
  proved require @slowest <= pace
  claim result.pace == pace
    and tends_all(result, @machines)
    and has_largest_groups(result, @machines)
  claim not can_keep(@machines, result.groups.size - 1, pace)

  // A staffing's pace has to be its longest cycle, which is the first branch, or 0 if it has no
  // machines, which is the second. Otherwise every group has time to spare, so as many tenders
  // could keep a shorter pace. Callers rule out that third branch, by passing what `shortest_pace`
  // found.
  claim (any group in result.groups { group.cycle.time == pace })
    or (pace == 0 and @machines.size == 0)
    or can_keep(@machines, result.groups.size, pace - 1)

  bounds = @split(pace)
  proof full_split_is_smallest(bounds, @machines, pace)

  var groups = List<Group>()
  for at in 1..bounds.size {
    invariant groups.size == at - 1
    invariant every done, group in groups {
      group.first == bounds[done]
        and end_of(group) == bounds[done + 1]
        and is_group_of(group, @machines)
        and group.cycle.time <= pace
    }

    groups.push(@group(bounds[at - 1], bounds[at]))
  }

  Staffing { pace, groups }
}

// Either the slowest machine or the tender sets a group's time.
fn Line.group(self, first: Size, end: Size) -> Group {
  proved require can_serve(@machines, first, end, Int.max_value())
  claim result.first == first and end_of(result) == end and is_group_of(result, @machines)

  members = @machines[first..end]
  busy = @busy(first, end)
  time = Int(max(longest_own_cycle(members), busy))
  Group { first, cycle: Cycle.of(members, busy, time) }
}

fn longest_own_cycle(machines: [Times]) -> i128 {
  claim is_slowest(result, machines)

  var longest: i128 = 0
  for machine in machines { longest = max(longest, machine.own_cycle()) }
  longest
}
