// The claims of `plan`, `staff_to_takt` and `staff_with_crew` are only proved for the kinds of
// lookup that they're given. So this gives each kind to a plan and to a staffing, in pairs.

part of proved

// Any lookup of numbers that can't fail.

pub fn plan_by_number(machines: [Int], lookup: readonly fn(Int) -> Times) -> Cycle {
  tending.plan(machines, lookup)
}

pub fn staff_by_number(machines: [Int], goal: Goal, lookup: readonly fn(Int) -> Times) -> Staffing {
  staff(machines, goal, lookup)
}

// Any lookup of names that can fail, like those in README.md and the demo.

pub data NoRouting { machine: Text }

// The problem is the lookup's first failure, as it was.
spec fn is_first_failure(
  problem: NoRouting,
  machines: [Str],
  lookup: readonly fn(Str) -> Times fails NoRouting,
) -> Bool {
  any at, machine in machines {
    tending.finds_all(machines[..at], lookup) and lookup(machine) fails cause and cause == problem
  }
}

pub fn plan_by_name(machines: [Str], lookup: readonly fn(Str) -> Times fails NoRouting) -> Cycle {
  claim if fails NoRouting(problem) { is_first_failure(problem, machines, lookup) }

  // The plan is the one for the times themselves, which is proved to do no harm.
  claim if succeeds {
    result == tending.plan(tending.times_of(machines, lookup), times => times)
  }

  tending.plan(machines, lookup)
}

pub fn staff_by_name(
  machines: [Str],
  goal: Goal,
  lookup: readonly fn(Str) -> Times fails NoRouting,
) -> Staffing {
  claim if fails NoRouting(problem) { is_first_failure(problem, machines, lookup) }

  staff(machines, goal, lookup)
}

// README.md's lookup, with any table. A missing machine comes before any other failure.

pub fn plan_from_table(machines: [Str], routing: Map<Text, Times>) -> Cycle {
  claim fails NoRouting(_) == any machine in machines { not routing.has(machine) }

  claim never panics
  claim terminates

  tending.plan(machines, machine => routing.get(machine) else fail NoRouting { machine })
}

pub fn staff_from_table(machines: [Str], goal: Goal, routing: Map<Text, Times>) -> Staffing {
  claim fails NoRouting(_) == any machine in machines { not routing.has(machine) }

  claim never panics
  claim terminates

  staff(machines, goal, machine => routing.get(machine) else fail NoRouting { machine })
}

// A lookup that uses a port. The package's own claims leave it out, since it could answer
// differently each time. These are about the answers that it gave, whatever they were.

pub port Routing {
  times(machine: Str) readonly -> Times?
}

// Each of these machines was looked up once, in order, and no other was.
spec fn asked_about(machines: [Str]) -> Bool {
  Routing.times.calls.map(call => call.args.machine) == machines
}

spec fn missed_a_machine() -> Bool {
  any call in Routing.times.calls { call.result is not some(some(_)) }
}

// The lookups ended at the first machine that wasn't found, and the problem names that machine.
spec fn stopped_at(problem: NoRouting, machines: [Str]) -> Bool {
  any at, machine in machines {
    problem.machine == machine
      and asked_about(machines[..=at])
      and every call in Routing.times.calls[..at] { call.result is some(some(_)) }
  }
}

pub fn plan_from_port(machines: [Str]) -> Cycle uses Routing {
  claim fails NoRouting(_) == missed_a_machine()
  claim if fails NoRouting(problem) { stopped_at(problem, machines) }
  claim if not fails NoRouting(_) { asked_about(machines) }

  // The plan is the one for the times that were given. For a staffing, that's only tested.
  claim if not fails NoRouting(_) {
    answers =
      Routing.times.calls.map(call => if call.result is some(some(times)) { times } else { never })
    if succeeds {
      tending.is_cycle_of(result, answers)
        and tending.is_largest_group(result.machine_count(), answers)
    } else {
      tending.is_too_long(answers)
    }
  }

  tending.plan(machines, machine => Routing.times(machine) else fail NoRouting { machine })
}

pub fn staff_from_port(machines: [Str], goal: Goal) -> Staffing uses Routing {
  claim fails NoRouting(_) == missed_a_machine()
  claim if fails NoRouting(problem) { stopped_at(problem, machines) }
  claim if not fails NoRouting(_) { asked_about(machines) }

  staff(machines, goal, machine => Routing.times(machine) else fail NoRouting { machine })
}
