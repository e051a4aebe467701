// The harms that a plan or a staffing must never do, worded from the shop floor and not by the
// package's own definitions. This file is only here for its proofs, and users can't import it.
import ./tending { BeatTooShort, Cycle, Staffing, Tenths, Times }

// How long the tender takes to serve these machines and to walk on from each.
spec fn time_to_pass(machines: [Times]) -> Int {
  machines.sum(machine => machine.unload + machine.load) + machines.sum(machine => machine.walk)
}

// When the tender reaches a machine, if it starts a round every `time` tenths.
spec fn arrival(machines: [Times], time: Int, round: Int, at: Int) -> Int {
  round * time + time_to_pass(machines[..at])
}

// When a machine finishes the run that the tender started in this round.
spec fn finish(machines: [Times], time: Int, round: Int, at: Int) -> Int {
  arrival(machines, time, round, at) + machines[at].unload + machines[at].load + machines[at].run
}

// The ways from a group's last machine to its first: back over the tender's steps, or onward round
// the route.
type Way = back | onward

// How long after the start of a round the tender stands at the first machine again.
spec fn time_to_return(machines: [Times], size: Int, way: Way) -> Int {
  if size == 0 { return 0 }

  last = size - 1
  passed = match way {
    :back => machines[..last]
    :onward => machines[last..]
  }

  served = time_to_pass(machines[..last]) + machines[last].unload + machines[last].load
  served + passed.sum(machine => machine.walk)
}

// The same, if it takes the quicker way.
spec fn soonest_return(machines: [Times], size: Int) -> Int {
  min(time_to_return(machines, size, :back), time_to_return(machines, size, :onward))
}

// Whether rounds can start this far apart. The tender has to be back in time for the next one, by
// either way, and mustn't meet a running machine in it.
spec fn is_workable(machines: [Times], size: Int, time: Int) -> Bool {
  soonest_return(machines, size) <= time and every at in 0..size {
    finish(machines, time, 0, at) <= arrival(machines, time, 1, at)
  }
}

// Whether every machine would have finished some time before the tender came back to it.
spec fn all_stand_idle(machines: [Times], size: Int, time: Int) -> Bool {
  every at in 0..size {
    finish(machines, time, 0, at) < arrival(machines, time, 1, at)
  }
}

// The claims hold for any round, and for any other cycle time or group size that someone might
// propose.
pub fn plan_does_no_harm(
  machines: [Times],
  round: Size,
  other_time: Int,
  other_size: Size,
) -> Cycle {
  // A cell gets a plan unless its times are absurd, and the plan tends something.
  claim if machines.all(times => times.load + times.unload + times.run <= Int.max_value()) {
    succeeds
  }

  claim if succeeds and machines.size > 0 { result.waits.size > 0 }

  // A machine has finished when the tender comes back, and has stood for the wait that's reported.
  claim if succeeds {
    every at, wait in result.waits {
      back = arrival(machines, result.time, round + 1, at)
      wait >= 0 and finish(machines, result.time, round, at) + wait == back
    }
  }

  // The tender can keep to the cycle, and couldn't keep to a shorter one.
  claim if succeeds { is_workable(machines, result.waits.size, result.time) }
  claim if succeeds and 0 <= other_time < result.time {
    not is_workable(machines, result.waits.size, other_time)
  }

  // The tender doesn't hold up the whole group.
  claim if succeeds and machines.size > 0 {
    not all_stand_idle(machines, result.machine_count(), result.time)
  }

  // The tender really is free for the idle time that's reported, and for no longer.
  claim if succeeds and result.waits.size == 1 { result.idle == machines[0].run }
  claim if succeeds {
    soonest_return(machines, result.waits.size) + result.idle == result.time
  }

  // Any cycle that takes in the next machine is longer, and leaves every machine waiting.
  claim if succeeds and result.waits.size < machines.size {
    if is_workable(machines, result.waits.size + 1, other_time) {
      other_time > result.time and all_stand_idle(machines, result.waits.size + 1, other_time)
    }
  }

  // No group beyond that would do either, so no tender is wasted.
  claim if succeeds and result.machine_count() < other_size <= machines.size {
    if is_workable(machines, other_size, other_time) {
      all_stand_idle(machines, other_size, other_time)
    }
  }

  cycle = tending.plan(machines, times => times)

  // Without these steps, the claims about larger groups take a long search.
  proof larger_group_waits(machines, cycle, cycle.waits.size + 1, other_time)
  proof larger_group_waits(machines, cycle, other_size, other_time)
  cycle
}

// Any cycle that works for a group beyond the largest is longer, and leaves every machine waiting.
proof fn larger_group_waits(machines: [Times], cycle: Cycle, size: Int, time: Int) {
  require tending.is_cycle_of(cycle, machines), tending.is_largest_group(cycle.waits.size, machines)

  claim if cycle.waits.size < size <= machines.size and is_workable(machines, size, time) {
    time > cycle.time and all_stand_idle(machines, size, time)
  }

  if cycle.waits.size < size <= machines.size and is_workable(machines, size, time) {
    // The round has to hold the tender's workload, which is more than any machine's turnaround.
    prove every at in 0..size { tending.turnaround(machines[at]) < time }
  }
}

// The claims of `plan` are proved for the kinds of lookup that it's given. This gives it any lookup
// of numbers that can't fail.
pub fn plan_by_number(machines: [Int], lookup: readonly fn(Int) -> Times) -> Cycle {
  tending.plan(machines, lookup)
}

pub data NoRouting { machine: Text }

// This gives it any lookup of names that can fail, like those in README.md and the demo.
pub fn plan_by_name(machines: [Str], lookup: readonly fn(Str) -> Times fails NoRouting) -> Cycle {
  // The plan is the one for the times themselves, which is proved above to do no harm.
  claim if succeeds {
    result == tending.plan(tending.times_of(machines, lookup), times => times)
  }

  // The caller gets the lookup's first failure, as it was.
  claim if fails NoRouting(problem) {
    any at, machine in machines {
      tending.finds_all(machines[..at], lookup) and lookup(machine) fails cause and cause == problem
    }
  }

  tending.plan(machines, lookup)
}

// README.md's lookup, with any table.
pub fn plan_from_table(machines: [Str], routing: Map<Text, Times>) -> Cycle {
  // A cell is refused for lack of routing just when the table lacks one of its machines.
  claim fails NoRouting(_) == any machine in machines { not routing.has(machine) }

  claim never panics
  claim terminates

  tending.plan(machines, machine => routing.get(machine) else fail NoRouting { machine })
}

pub port Routing {
  times(machine: Str) readonly -> Times?
}

// The claims of `plan` leave out a lookup that uses a port, since it could answer differently each
// time. These are about the answers that one gave, whatever they were.
pub fn plan_from_port(machines: [Str]) -> Cycle uses Routing {
  // Each machine is looked up once, in walking order.
  claim if not fails NoRouting(_) {
    Routing.times.calls.map(call => call.args.machine) == machines
  }

  // The lookups end at the first machine that isn't found, and the failure names that machine.
  claim if fails NoRouting(problem) {
    any at, machine in machines {
      problem.machine == machine
        and Routing.times.calls.map(call => call.args.machine) == machines[..=at]
        and every call in Routing.times.calls[..at] { call.result is some(some(_)) }
    }
  }

  // A machine that isn't found fails the plan. Otherwise it's the plan for the times that were
  // given.
  claim fails NoRouting(_) == any call in Routing.times.calls { call.result is not some(some(_)) }
  claim if not fails NoRouting(_) {
    answers =
      Routing.times.calls.map(call => if call.result is some(some(times)) { times } else { never })
    if succeeds {
      tending.is_cycle_of(result, answers)
        and tending.is_largest_group(result.machine_count(), answers)
    } else {
      tending.is_too_long(answers)
    }
  }

  tending.plan(machines, machine => Routing.times(machine) else fail NoRouting { machine })
}

// The whole route, as it's met by a tender who starts at this place.
spec fn route_from(machines: [Times], first: Int) -> [Times] {
  machines[first..] + machines[..first]
}

spec fn tends(group: tending.Group, place: Int) -> Bool {
  group.first <= place < group.first + group.cycle.waits.size
}

spec fn has_one_tender_each(staffing: Staffing, machines: [Times]) -> Bool {
  groups = staffing.groups
  (every place in 0..machines.size {
    any group in groups { tends(group, place) }
  })
    and every later in 0..groups.size {
      every earlier in 0..later {
        groups[earlier].first + groups[earlier].cycle.waits.size <= groups[later].first
      }
    }
}

// The tender is back in time, and is free for just the idle time. Each machine has finished when
// the tender comes back to it, and has stood for the wait that's reported.
spec fn runs_as_reported(group: tending.Group, machines: [Times], round: Int) -> Bool {
  cycle = group.cycle
  if not 0 < cycle.waits.size <= machines.size - group.first { return false }

  route = route_from(machines, group.first)
  cycle.idle >= 0
    and soonest_return(route, cycle.waits.size) + cycle.idle == cycle.time
    and every at, wait in cycle.waits {
      wait >= 0
        and finish(route, cycle.time, round, at) + wait == arrival(route, cycle.time, round + 1, at)
    }
}

// Whether a planner could cut the list at these bounds, and have each tender start a round this
// often.
spec fn is_workable_split(machines: [Times], bounds: [Size], time: Int) -> Bool {
  time >= 0
    and bounds.first() == 0
    and bounds.last() == machines.size
    and every at in 1..bounds.size {
      bounds[at - 1] < bounds[at] <= machines.size
        and is_workable(route_from(machines, bounds[at - 1]), bounds[at] - bounds[at - 1], time)
    }
}

// The claims hold for any round, and for any other split and pace that someone might propose.
pub fn takt_does_no_harm(
  machines: [Times],
  takt: Tenths,
  round: Size,
  other: List<Size>,
  other_pace: Int,
) -> Staffing {
  // A takt is only refused if nobody could meet it.
  claim if is_workable_split(machines, other, takt) { succeeds }

  claim if succeeds { has_one_tender_each(result, machines) }
  claim if succeeds {
    every group in result.groups {
      runs_as_reported(group, machines, round) and group.cycle.time <= result.pace <= takt
    }
  }

  // No tender is wasted, and nor is any time.
  claim if succeeds and is_workable_split(machines, other, takt) {
    other.size - 1 >= result.tender_count()
  }

  claim if succeeds
      and is_workable_split(machines, other, other_pace)
      and other.size - 1 <= result.tender_count() {
    other_pace >= result.pace
  }

  proof workable_split_counts(machines, other, takt)
  proof workable_split_counts(machines, other, other_pace)
  staffing = tending.staff_to_takt(machines, takt, times => times)
  proof staffing_runs(staffing, machines, round)
  staffing
}

pub fn crew_does_no_harm(
  machines: [Times],
  crew: tending.Crew,
  round: Size,
  other: List<Size>,
  other_pace: Int,
) -> Staffing {
  claim if succeeds {
    has_one_tender_each(result, machines) and result.tender_count() <= crew
  }

  claim if succeeds {
    every group in result.groups {
      runs_as_reported(group, machines, round) and group.cycle.time <= result.pace
    }
  }

  // A crew that could keep some pace isn't refused, and is given one that's as short.
  claim if is_workable_split(machines, other, other_pace) and other.size - 1 <= crew {
    succeeds and result.pace <= other_pace
  }

  // No tender is wasted.
  claim if succeeds and is_workable_split(machines, other, result.pace) {
    other.size - 1 >= result.tender_count()
  }

  proof workable_split_counts(machines, other, other_pace)
  staffing = tending.staff_with_crew(machines, crew, times => times)
  proof staffing_runs(staffing, machines, round)
  staffing
}

// The package and the timetable agree on how long a tender's round takes.
proof fn same_round(machines: [Times], first: Int, size: Int) {
  require 0 <= first < first + size <= machines.size
  claim soonest_return(route_from(machines, first), size)
    == tending.workload_between(machines, first, first + size)

  route = route_from(machines, first)
  prove soonest_return(route, size) == tending.workload(route[..size], route[size..])
}

proof fn staffing_runs(staffing: Staffing, machines: [Times], round: Int) {
  require tending.is_staffing_of(staffing, machines)
  claim has_one_tender_each(staffing, machines)
  claim every group in staffing.groups { runs_as_reported(group, machines, round) } by {
    same_round(machines, group.first, group.cycle.waits.size)
  }
}

// A split that works on the timetable is among those that the package has to beat.
proof fn workable_split_counts(machines: [Times], bounds: List<Size>, time: Int) {
  claim if is_workable_split(machines, bounds, time) { tending.is_split(bounds, machines, time) }

  if is_workable_split(machines, bounds, time) {
    prove every at in 1..bounds.size {
      tending.can_serve(machines, bounds[at - 1], bounds[at], time)
    } by {
      same_round(machines, bounds[at - 1], bounds[at] - bounds[at - 1])
    }
  }
}

// Like those of `plan`, a staffing's claims are proved for the kinds of lookup that it's given.
pub type Goal = takt(Tenths) | crew(tending.Crew)

fn staff<Machine, E>(
  machines: [Machine],
  goal: Goal,
  lookup: readonly fn(Machine) -> Times fails E,
) -> Staffing {
  match goal {
    :takt(takt) => tending.staff_to_takt(machines, takt, lookup)
    :crew(crew) => tending.staff_with_crew(machines, crew, lookup)
  }
}

pub fn staff_by_number(machines: [Int], goal: Goal, lookup: readonly fn(Int) -> Times) -> Staffing {
  staff(machines, goal, lookup)
}

pub fn staff_by_name(
  machines: [Str],
  goal: Goal,
  lookup: readonly fn(Str) -> Times fails NoRouting,
) -> Staffing {
  // The caller gets the lookup's first failure, as it was.
  claim if fails NoRouting(problem) {
    any at, machine in machines {
      tending.finds_all(machines[..at], lookup) and lookup(machine) fails cause and cause == problem
    }
  }

  staff(machines, goal, lookup)
}

pub fn staff_from_table(machines: [Str], goal: Goal, routing: Map<Text, Times>) -> Staffing {
  // A machine that the table lacks comes before any other failure.
  claim fails NoRouting(_) == any machine in machines { not routing.has(machine) }

  claim never panics
  claim terminates

  staff(machines, goal, machine => routing.get(machine) else fail NoRouting { machine })
}

pub fn staff_from_port(machines: [Str], goal: Goal) -> Staffing uses Routing {
  // Each machine is looked up once, in walking order.
  claim if not fails NoRouting(_) {
    Routing.times.calls.map(call => call.args.machine) == machines
  }

  // The lookups end at the first machine that isn't found, and the failure names that machine.
  claim if fails NoRouting(problem) {
    any at, machine in machines {
      problem.machine == machine
        and Routing.times.calls.map(call => call.args.machine) == machines[..=at]
        and every call in Routing.times.calls[..at] { call.result is some(some(_)) }
    }
  }

  // A machine that isn't found comes before any other failure.
  claim fails NoRouting(_) == any call in Routing.times.calls { call.result is not some(some(_)) }

  staff(machines, goal, machine => Routing.times(machine) else fail NoRouting { machine })
}

// The claims below compare an answer at a beat with the original, so both have to make one call.
fn plan_of(machines: [Times]) -> Cycle { tending.plan(machines, times => times) }

fn staffing_of(machines: [Times], goal: Goal) -> Staffing { staff(machines, goal, times => times) }

// The claims hold for any beat and any round.
pub fn plan_at_beat_does_no_harm(machines: [Times], beat: Tenths, round: Size) -> Cycle {
  // A beat is refused just when it wouldn't work, and the planner is told the shortest that would.
  claim if plan_of(machines) succeeds {
    succeeds == is_workable(machines, plan_of(machines).machine_count(), beat)
  }

  claim if fails BeatTooShort(problem) {
    size = plan_of(machines).machine_count()
    is_workable(machines, size, problem.shortest)
      and not is_workable(machines, size, problem.shortest - 1)
  }

  claim if succeeds { result.machine_count() == plan_of(machines).machine_count() }

  // The tender is back in time for each beat, and is free for just the idle time.
  claim if succeeds and machines.size > 0 {
    result.time == beat
      and result.idle >= 0
      and soonest_return(machines, result.waits.size) + result.idle == beat
  }

  // A machine has finished when the tender comes back, and has stood for the wait that's reported.
  claim if succeeds {
    every at, wait in result.waits {
      back = arrival(machines, beat, round + 1, at)
      wait >= 0 and finish(machines, beat, round, at) + wait == back
    }
  }

  cycle = plan_of(machines)
  proof same_plan_round(machines, cycle.waits.size)
  cycle.at_beat(beat)
}

// Whether each of these tenders could start a round this often.
spec fn is_workable_staffing(staffing: Staffing, machines: [Times], time: Int) -> Bool {
  every group in staffing.groups {
    tending.end_of(group) <= machines.size
      and is_workable(route_from(machines, group.first), group.cycle.waits.size, time)
  }
}

pub fn staffing_at_beat_does_no_harm(
  machines: [Times],
  goal: Goal,
  beat: Tenths,
  round: Size,
) -> Staffing {
  // A beat is refused just when it wouldn't work, and the planner is told the shortest that would.
  claim if staffing_of(machines, goal) succeeds {
    succeeds == is_workable_staffing(staffing_of(machines, goal), machines, beat)
  }

  claim if fails BeatTooShort(problem) {
    is_workable_staffing(staffing_of(machines, goal), machines, problem.shortest)
      and not is_workable_staffing(staffing_of(machines, goal), machines, problem.shortest - 1)
  }

  claim if succeeds { has_one_tender_each(result, machines) }
  claim if succeeds {
    every group in result.groups {
      runs_as_reported(group, machines, round) and group.cycle.time == beat and result.pace == beat
    }
  }

  staffing = staffing_of(machines, goal)
  proof staffing_runs(staffing, machines, round)
  proof same_beats(staffing, machines)
  staffing.at_beat(beat)
}

// The package and the timetable agree on how long a plan's round takes.
proof fn same_plan_round(machines: [Times], size: Int) {
  require 0 <= size <= machines.size
  claim soonest_return(machines, size) == tending.workload(machines[..size], machines[size..])
}

// They also agree on which beats a staffing can keep.
proof fn same_beats(staffing: Staffing, machines: [Times]) {
  require tending.is_staffing_of(staffing, machines)
  claim every beat: Int {
    tending.all_keep_beat(staffing, beat) == is_workable_staffing(staffing, machines, beat)
  } by {
    prove every group in staffing.groups {
      tending.keeps_beat(group.cycle, beat)
        == is_workable(route_from(machines, group.first), group.cycle.waits.size, beat)
    } by {
      same_round(machines, group.first, group.cycle.waits.size)
    }
  }
}

// A second beat has the same answer as if it had been the first, even if that's a failure.
pub proof fn cycle_forgets_beat(cycle: Cycle, first: Tenths, second: Tenths) {
  require cycle.at_beat(first) succeeds

  claim if cycle.at_beat(second) fails problem {
    cycle.at_beat(first).at_beat(second) fails again and again == problem
  } else {
    cycle.at_beat(first).at_beat(second) succeeds
      and cycle.at_beat(first).at_beat(second) == cycle.at_beat(second)
  }
}

pub proof fn staffing_forgets_beat(staffing: Staffing, first: Tenths, second: Tenths) {
  require staffing.at_beat(first) succeeds

  claim if staffing.at_beat(second) fails problem {
    staffing.at_beat(first).at_beat(second) fails again and again == problem
  } else {
    staffing.at_beat(first).at_beat(second) succeeds
      and staffing.at_beat(first).at_beat(second) == staffing.at_beat(second)
  }
}

// A staffing can always be shown at its takt.
pub fn staffing_at_its_takt(machines: [Times], takt: Tenths) -> Staffing {
  claim never fails BeatTooShort(_)
  claim if succeeds and machines.size > 0 { result.pace == takt }

  tending.staff_to_takt(machines, takt, times => times).at_beat(takt)
}
