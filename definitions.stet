// The terms that the package's claims are written in. A caller's claims can use the public ones.
//
// These say what a right answer is, as plainly as they can, and are never run. Some are an idea
// that the code has too, written a second time on purpose, so that a slip in either one fails a
// proof. So they must call none of the code, and the code mustn't be written in terms of them.

part of tending

// Lookups and rounds.

// Whether the lookup has times for every machine.
pub spec fn finds_all<Machine: Exact, E>(
  machines: [Machine],
  lookup: readonly fn(Machine) -> Times fails E,
) -> Bool {
  every machine in machines { lookup(machine) succeeds }
}

// The times that the lookup gives. A claim that said `machines.map(lookup)` would only be proved
// for lookups that can't fail.
pub spec fn times_of<Machine: Exact, E>(
  machines: [Machine],
  lookup: readonly fn(Machine) -> Times fails E,
) -> [Times] {
  require finds_all(machines, lookup)

  machines.map(machine => lookup(machine) catch _ { never })
}

// The time from the start of a machine's service until it has finished running. The code has this
// as `Times.own_cycle`.
pub spec fn turnaround(machine: Times) -> Int { machine.unload + machine.load + machine.run }

// The time is the longest turnaround of these machines, or 0 if there are none.
spec fn is_slowest(time: Int, machines: [Times]) -> Bool {
  (every machine in machines { turnaround(machine) <= time })
    and if machines.size == 0 {
      time == 0
    } else {
      any machine in machines { turnaround(machine) == time }
    }
}

// How long it takes to serve these machines, and to walk on from each. These are inline because a
// caller's claim that writes out such a sum otherwise takes a much longer search to prove.
inline spec fn work_of(machines: [Times]) -> Int {
  machines.sum(machine => machine.unload + machine.load)
}

inline spec fn walk_of(machines: [Times]) -> Int { machines.sum(machine => machine.walk) }

// The tender's work and walking in one round of a group. The rest of the route is outside it. The
// code has this as `Round.busy`.
pub spec fn workload(group: [Times], outside: [Times]) -> Int {
  last = group.last() else return 0
  way_out = walk_of(group[..group.size - 1])
  onward = last.walk + walk_of(outside)
  work_of(group) + way_out + min(way_out, onward)
}

// Plans.

// Whether some machine, and not the tender, sets the pace.
pub spec fn keeps_up(group: [Times], outside: [Times]) -> Bool {
  group.size == 0 or any machine in group { workload(group, outside) <= turnaround(machine) }
}

// The tender keeps up with this many machines, and with no larger number of them.
pub spec fn is_largest_group(size: Int, machines: [Times]) -> Bool {
  0 <= size <= machines.size
    and keeps_up(machines[..size], machines[size..])
    and every larger in size + 1..=machines.size {
      not keeps_up(machines[..larger], machines[larger..])
    }
}

// The cycle accounts for all of the tender's time and each machine's, and can't be any shorter.
pub spec fn is_cycle_of(cycle: Cycle, machines: [Times]) -> Bool {
  cycle.waits.size <= machines.size
    and workload(machines[..cycle.waits.size], machines[cycle.waits.size..]) + cycle.idle
      == cycle.time
    and (every at, wait in cycle.waits { turnaround(machines[at]) + wait == cycle.time })
    and if cycle.waits.size == 0 {
      cycle.time == 0
    } else {
      any wait in cycle.waits { wait == 0 }
    }
}

// The largest group has a machine whose turnaround is more than an Int can hold.
pub spec fn is_too_long(machines: [Times]) -> Bool {
  any size in 0..=machines.size {
    is_largest_group(size, machines)
      and any machine in machines[..size] { turnaround(machine) > Int.max_value() }
  }
}

// Staffings.

// The places of the machines that couldn't meet the takt even with a tender each.
pub spec fn too_slow(machines: [Times], takt: Int) -> [Int] {
  range_list(0, machines.size).filter(at => turnaround(machines[at]) > takt)
}

// The work and walking of a tender who serves the machines from `first` up to `end`. Its way onward
// passes the later machines, and then those before the group.
pub spec fn workload_between(machines: [Times], first: Int, end: Int) -> Int {
  require 0 <= first <= end <= machines.size

  workload(machines[first..end], machines[end..] + machines[..first])
}

// One tender can serve the machines from `first` up to `end` at this pace.
pub spec fn can_serve(machines: [Times], first: Int, end: Int, pace: Int) -> Bool {
  0 <= first < end <= machines.size
    and workload_between(machines, first, end) <= pace
    and every at in first..end { turnaround(machines[at]) <= pace }
}

// The bounds cut the whole list into groups, and each group's tender can keep this pace.
pub spec fn is_split(bounds: [Size], machines: [Times], pace: Int) -> Bool {
  bounds.size > 0
    and bounds[0] == 0
    and bounds[bounds.size - 1] == machines.size
    and every at in 1..bounds.size { can_serve(machines, bounds[at - 1], bounds[at], pace) }
}

// Some split among this many tenders, or fewer, keeps this pace.
pub spec fn can_keep(machines: [Times], crew: Int, pace: Int) -> Bool {
  pace >= 0
    and any bounds: List<Size> { bounds.size - 1 <= crew and is_split(bounds, machines, pace) }
}

// The place after a group's last machine.
pub spec fn end_of(group: Group) -> Int { group.first + group.cycle.waits.size }

// The group's cycle accounts for all of the tender's time and each machine's, and can't be any
// shorter.
pub spec fn is_group_of(group: Group, machines: [Times]) -> Bool {
  cycle = group.cycle
  group.first < end_of(group) <= machines.size
    and workload_between(machines, group.first, end_of(group)) + cycle.idle == cycle.time
    and (every at, wait in cycle.waits {
      turnaround(machines[group.first + at]) + wait == cycle.time
    })
    and (cycle.idle == 0 or any wait in cycle.waits { wait == 0 })
}

// Each group starts where the one before it ends, they cover the list, and none is behind the pace.
pub spec fn tends_all(staffing: Staffing, machines: [Times]) -> Bool {
  groups = staffing.groups
  if groups.size == 0 { return machines.size == 0 }

  groups[0].first == 0
    and (every at in 1..groups.size { groups[at].first == end_of(groups[at - 1]) })
    and end_of(groups[groups.size - 1]) == machines.size
    and every group in groups {
      is_group_of(group, machines) and group.cycle.time <= staffing.pace
    }
}

// Besides that, the pace is the longest group's time.
pub spec fn is_staffing_of(staffing: Staffing, machines: [Times]) -> Bool {
  tends_all(staffing, machines)
    and if machines.size == 0 {
      staffing.pace == 0
    } else {
      any group in staffing.groups { group.cycle.time == staffing.pace }
    }
}

// No split that keeps the pace ends its first group later, or its second, and so on.
pub spec fn has_largest_groups(staffing: Staffing, machines: [Times]) -> Bool {
  every bounds: List<Size> {
    if is_split(bounds, machines, staffing.pace) {
      every at, group in staffing.groups {
        at + 1 < bounds.size and bounds[at + 1] <= end_of(group)
      }
    }
  }
}

// No fewer tenders could meet the takt, and as many couldn't keep a shorter pace.
pub spec fn is_best_to_takt(staffing: Staffing, machines: [Times], takt: Int) -> Bool {
  staffing.pace <= takt
    and not can_keep(machines, staffing.groups.size - 1, takt)
    and not can_keep(machines, staffing.groups.size, staffing.pace - 1)
    and has_largest_groups(staffing, machines)
}

// The crew couldn't keep a shorter pace, and no fewer tenders could keep this one.
pub spec fn is_best_with_crew(staffing: Staffing, machines: [Times], crew: Int) -> Bool {
  staffing.groups.size <= crew
    and not can_keep(machines, crew, staffing.pace - 1)
    and not can_keep(machines, staffing.groups.size - 1, staffing.pace)
    and has_largest_groups(staffing, machines)
}

// No group could take in the machine after it.
spec fn is_full(bounds: [Size], machines: [Times], pace: Int) -> Bool {
  every at in 1..bounds.size {
    not can_serve(machines, bounds[at - 1], bounds[at] + 1, pace)
  }
}

// Beats.

// The beat has room for the tender's work and walking, and for each machine's service and run.
pub spec fn keeps_beat(cycle: Cycle, beat: Int) -> Bool {
  if cycle.waits.size == 0 { return true }

  cycle.time - cycle.idle <= beat and every wait in cycle.waits { cycle.time - wait <= beat }
}

pub spec fn all_keep_beat(staffing: Staffing, beat: Int) -> Bool {
  every group in staffing.groups { keeps_beat(group.cycle, beat) }
}

// A round takes the beat, and the tender and each of its machines are busy for as long as before.
pub spec fn is_cycle_at_beat(cycle: Cycle, original: Cycle, beat: Int) -> Bool {
  if original.waits.size == 0 { return cycle == original }

  cycle.time == beat
    and cycle.waits.size == original.waits.size
    and cycle.time - cycle.idle == original.time - original.idle
    and every at, wait in cycle.waits { cycle.time - wait == original.time - original.waits[at] }
}

// The groups are the same, each is at the beat, and so is the pace.
pub spec fn is_staffing_at_beat(staffing: Staffing, original: Staffing, beat: Int) -> Bool {
  if original.groups.size == 0 { return staffing == original }

  staffing.pace == beat
    and staffing.groups.size == original.groups.size
    and every at, group in staffing.groups {
      group.first == original.groups[at].first
        and is_cycle_at_beat(group.cycle, original.groups[at].cycle, beat)
    }
}
