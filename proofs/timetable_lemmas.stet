// Why an answer that meets the package's definitions also keeps to the timetable.

part of proved

// The package and the timetable agree on how long a round of a route's first machines takes.
proof fn same_round(route: [Times], size: Int) {
  require 0 <= size <= route.size
  claim soonest_return(route, size) == tending.workload(route[..size], route[size..])
}

// Any cycle that works for a group beyond the largest is longer, and leaves every machine waiting.
proof fn larger_group_waits(machines: [Times], cycle: Cycle, size: Int, time: Int) {
  require tending.is_cycle_of(cycle, machines), tending.is_largest_group(cycle.waits.size, machines)

  claim if cycle.waits.size < size <= machines.size and is_workable(machines, size, time) {
    time > cycle.time and all_stand_idle(machines, size, time)
  }

  if cycle.waits.size < size <= machines.size and is_workable(machines, size, time) {
    // The round has to hold the tender's workload, which is more than any machine's turnaround.
    prove every at in 0..size { tending.turnaround(machines[at]) < time }
  }
}

proof fn staffing_runs(staffing: Staffing, machines: [Times], round: Int) {
  require tending.is_staffing_of(staffing, machines)
  claim has_one_tender_each(staffing, machines)
  claim every group in staffing.groups { runs_as_reported(group, machines, round) } by {
    same_round(route_from(machines, group.first), group.cycle.waits.size)
  }
}

// A split that works on the timetable is among those that the package has to beat.
proof fn workable_split_counts(machines: [Times], bounds: List<Size>, time: Int) {
  claim if is_workable_split(machines, bounds, time) { tending.is_split(bounds, machines, time) }

  if is_workable_split(machines, bounds, time) {
    prove every at in 1..bounds.size {
      tending.can_serve(machines, bounds[at - 1], bounds[at], time)
    } by {
      same_round(route_from(machines, bounds[at - 1]), bounds[at] - bounds[at - 1])
    }
  }
}

// Every machine is in one of a split's groups, so none is too slow for its pace.
proof fn split_leaves_none_too_slow(machines: [Times], bounds: List<Size>, pace: Int) {
  claim if tending.is_split(bounds, machines, pace) { tending.too_slow(machines, pace).size == 0 }

  if tending.is_split(bounds, machines, pace) {
    prove every at in 0..machines.size { tending.turnaround(machines[at]) <= pace }
  }
}

// The package and the timetable agree on which beats a staffing can keep.
proof fn same_beats(staffing: Staffing, machines: [Times]) {
  require tending.is_staffing_of(staffing, machines)
  claim every beat: Int {
    tending.all_keep_beat(staffing, beat) == is_workable_staffing(staffing, machines, beat)
  } by {
    prove every group in staffing.groups {
      tending.keeps_beat(group.cycle, beat)
        == is_workable(route_from(machines, group.first), group.cycle.waits.size, beat)
    } by {
      same_round(route_from(machines, group.first), group.cycle.waits.size)
    }
  }
}
