// When a tender reaches each machine, and when that machine finishes, in any round. This is worded
// from the shop floor, as a check on both the package's code and its definitions, so it must call
// neither.

part of proved

// How long the tender takes to serve these machines and to walk on from each.
spec fn time_to_pass(machines: [Times]) -> Int {
  machines.sum(machine => machine.unload + machine.load) + machines.sum(machine => machine.walk)
}

// When the tender reaches a machine, if it starts a round every `time` tenths.
spec fn arrival(machines: [Times], time: Int, round: Int, at: Int) -> Int {
  round * time + time_to_pass(machines[..at])
}

// When a machine finishes the run that the tender started in this round.
spec fn finish(machines: [Times], time: Int, round: Int, at: Int) -> Int {
  arrival(machines, time, round, at) + machines[at].unload + machines[at].load + machines[at].run
}

// The ways from a group's last machine to its first: back over the tender's steps, or onward round
// the route.
type Way = back | onward

// How long after the start of a round the tender stands at the first machine again.
spec fn time_to_return(machines: [Times], size: Int, way: Way) -> Int {
  if size == 0 { return 0 }

  last = size - 1
  passed = match way {
    :back => machines[..last]
    :onward => machines[last..]
  }

  served = time_to_pass(machines[..last]) + machines[last].unload + machines[last].load
  served + passed.sum(machine => machine.walk)
}

// The same, if it takes the quicker way.
spec fn soonest_return(machines: [Times], size: Int) -> Int {
  min(time_to_return(machines, size, :back), time_to_return(machines, size, :onward))
}

// Whether rounds can start this far apart. The tender has to be back in time for the next one, by
// either way, and mustn't meet a running machine in it.
spec fn is_workable(machines: [Times], size: Int, time: Int) -> Bool {
  soonest_return(machines, size) <= time and every at in 0..size {
    finish(machines, time, 0, at) <= arrival(machines, time, 1, at)
  }
}

// Whether every machine would have finished some time before the tender came back to it.
spec fn all_stand_idle(machines: [Times], size: Int, time: Int) -> Bool {
  every at in 0..size {
    finish(machines, time, 0, at) < arrival(machines, time, 1, at)
  }
}

// The whole route, as it's met by a tender who starts at this place.
spec fn route_from(machines: [Times], first: Int) -> [Times] {
  machines[first..] + machines[..first]
}

spec fn tends(group: tending.Group, place: Int) -> Bool {
  group.first <= place < group.first + group.cycle.waits.size
}

spec fn has_one_tender_each(staffing: Staffing, machines: [Times]) -> Bool {
  groups = staffing.groups
  (every place in 0..machines.size {
    any group in groups { tends(group, place) }
  })
    and every later in 0..groups.size {
      every earlier in 0..later {
        groups[earlier].first + groups[earlier].cycle.waits.size <= groups[later].first
      }
    }
}

// The tender is back in time, and is free for just the idle time. Each machine has finished when
// the tender comes back to it, and has stood for the wait that's reported.
spec fn runs_as_reported(group: tending.Group, machines: [Times], round: Int) -> Bool {
  cycle = group.cycle
  if not 0 < cycle.waits.size <= machines.size - group.first { return false }

  route = route_from(machines, group.first)
  cycle.idle >= 0
    and soonest_return(route, cycle.waits.size) + cycle.idle == cycle.time
    and every at, wait in cycle.waits {
      wait >= 0
        and finish(route, cycle.time, round, at) + wait == arrival(route, cycle.time, round + 1, at)
    }
}

// Whether a planner could cut the list at these bounds, and have each tender start a round this
// often.
spec fn is_workable_split(machines: [Times], bounds: [Size], time: Int) -> Bool {
  time >= 0
    and bounds.first() == 0
    and bounds.last() == machines.size
    and every at in 1..bounds.size {
      bounds[at - 1] < bounds[at] <= machines.size
        and is_workable(route_from(machines, bounds[at - 1]), bounds[at] - bounds[at - 1], time)
    }
}

// Whether each of these tenders could start a round this often.
spec fn is_workable_staffing(staffing: Staffing, machines: [Times], time: Int) -> Bool {
  every group in staffing.groups {
    group.first + group.cycle.waits.size <= machines.size
      and is_workable(route_from(machines, group.first), group.cycle.waits.size, time)
  }
}
