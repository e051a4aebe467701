// What holds for each kind of lookup.

part of proved

// The claims of `plan` are proved for the kinds of lookup that it's given. This gives it any lookup
// of numbers that can't fail.
pub fn plan_by_number(machines: [Int], lookup: readonly fn(Int) -> Times) -> Cycle {
  tending.plan(machines, lookup)
}

pub data NoRouting { machine: Text }

// This gives it any lookup of names that can fail, like those in README.md and the demo.
pub fn plan_by_name(machines: [Str], lookup: readonly fn(Str) -> Times fails NoRouting) -> Cycle {
  // The plan is the one for the times themselves, which is proved to do no harm.
  claim if succeeds {
    result == tending.plan(tending.times_of(machines, lookup), times => times)
  }

  // The caller gets the lookup's first failure, as it was.
  claim if fails NoRouting(problem) {
    any at, machine in machines {
      tending.finds_all(machines[..at], lookup) and lookup(machine) fails cause and cause == problem
    }
  }

  tending.plan(machines, lookup)
}

// README.md's lookup, with any table.
pub fn plan_from_table(machines: [Str], routing: Map<Text, Times>) -> Cycle {
  // A cell is refused for lack of routing just when the table lacks one of its machines.
  claim fails NoRouting(_) == any machine in machines { not routing.has(machine) }

  claim never panics
  claim terminates

  tending.plan(machines, machine => routing.get(machine) else fail NoRouting { machine })
}

pub port Routing {
  times(machine: Str) readonly -> Times?
}

// The claims of `plan` leave out a lookup that uses a port, since it could answer differently each
// time. These are about the answers that one gave, whatever they were.
pub fn plan_from_port(machines: [Str]) -> Cycle uses Routing {
  // Each machine is looked up once, in walking order.
  claim if not fails NoRouting(_) {
    Routing.times.calls.map(call => call.args.machine) == machines
  }

  // The lookups end at the first machine that isn't found, and the failure names that machine.
  claim if fails NoRouting(problem) {
    any at, machine in machines {
      problem.machine == machine
        and Routing.times.calls.map(call => call.args.machine) == machines[..=at]
        and every call in Routing.times.calls[..at] { call.result is some(some(_)) }
    }
  }

  // A machine that isn't found fails the plan. Otherwise it's the plan for the times that were
  // given.
  claim fails NoRouting(_) == any call in Routing.times.calls { call.result is not some(some(_)) }
  claim if not fails NoRouting(_) {
    answers =
      Routing.times.calls.map(call => if call.result is some(some(times)) { times } else { never })
    if succeeds {
      tending.is_cycle_of(result, answers)
        and tending.is_largest_group(result.machine_count(), answers)
    } else {
      tending.is_too_long(answers)
    }
  }

  tending.plan(machines, machine => Routing.times(machine) else fail NoRouting { machine })
}

// Like those of `plan`, a staffing's claims are proved for the kinds of lookup that it's given.
pub type Goal = takt(Tenths) | crew(tending.Crew)

fn staff<Machine, E>(
  machines: [Machine],
  goal: Goal,
  lookup: readonly fn(Machine) -> Times fails E,
) -> Staffing {
  match goal {
    :takt(takt) => tending.staff_to_takt(machines, takt, lookup)
    :crew(crew) => tending.staff_with_crew(machines, crew, lookup)
  }
}

pub fn staff_by_number(machines: [Int], goal: Goal, lookup: readonly fn(Int) -> Times) -> Staffing {
  staff(machines, goal, lookup)
}

pub fn staff_by_name(
  machines: [Str],
  goal: Goal,
  lookup: readonly fn(Str) -> Times fails NoRouting,
) -> Staffing {
  // The caller gets the lookup's first failure, as it was.
  claim if fails NoRouting(problem) {
    any at, machine in machines {
      tending.finds_all(machines[..at], lookup) and lookup(machine) fails cause and cause == problem
    }
  }

  staff(machines, goal, lookup)
}

pub fn staff_from_table(machines: [Str], goal: Goal, routing: Map<Text, Times>) -> Staffing {
  // A machine that the table lacks comes before any other failure.
  claim fails NoRouting(_) == any machine in machines { not routing.has(machine) }

  claim never panics
  claim terminates

  staff(machines, goal, machine => routing.get(machine) else fail NoRouting { machine })
}

pub fn staff_from_port(machines: [Str], goal: Goal) -> Staffing uses Routing {
  // Each machine is looked up once, in walking order.
  claim if not fails NoRouting(_) {
    Routing.times.calls.map(call => call.args.machine) == machines
  }

  // The lookups end at the first machine that isn't found, and the failure names that machine.
  claim if fails NoRouting(problem) {
    any at, machine in machines {
      problem.machine == machine
        and Routing.times.calls.map(call => call.args.machine) == machines[..=at]
        and every call in Routing.times.calls[..at] { call.result is some(some(_)) }
    }
  }

  // A machine that isn't found comes before any other failure.
  claim fails NoRouting(_) == any call in Routing.times.calls { call.result is not some(some(_)) }

  staff(machines, goal, machine => Routing.times(machine) else fail NoRouting { machine })
}
