// The harms that an answer at a beat must never do, judged by the timetable, and how beats combine.

part of proved

// The claims below compare an answer at a beat with the original, so both have to make one call.
fn plan_of(machines: [Times]) -> Cycle { tending.plan(machines, times => times) }

fn staffing_of(machines: [Times], goal: Goal) -> Staffing { staff(machines, goal, times => times) }

// The claims hold for any beat and any round.
pub fn plan_at_beat_does_no_harm(machines: [Times], beat: Tenths, round: Size) -> Cycle {
  // A beat is refused just when it wouldn't work, and the planner is told the shortest that would.
  claim if plan_of(machines) succeeds {
    succeeds == is_workable(machines, plan_of(machines).machine_count(), beat)
  }

  claim if fails BeatTooShort(problem) {
    size = plan_of(machines).machine_count()
    is_workable(machines, size, problem.shortest)
      and not is_workable(machines, size, problem.shortest - 1)
  }

  claim if succeeds { result.machine_count() == plan_of(machines).machine_count() }

  // The tender is back in time for each beat, and is free for just the idle time.
  claim if succeeds and machines.size > 0 {
    result.time == beat
      and result.idle >= 0
      and soonest_return(machines, result.waits.size) + result.idle == beat
  }

  // A machine has finished when the tender comes back, and has stood for the wait that's reported.
  claim if succeeds {
    every at, wait in result.waits {
      back = arrival(machines, beat, round + 1, at)
      wait >= 0 and finish(machines, beat, round, at) + wait == back
    }
  }

  cycle = plan_of(machines)
  proof same_round(machines, cycle.waits.size)
  cycle.at_beat(beat)
}

pub fn staffing_at_beat_does_no_harm(
  machines: [Times],
  goal: Goal,
  beat: Tenths,
  round: Size,
) -> Staffing {
  // A beat is refused just when it wouldn't work, and the planner is told the shortest that would.
  claim if staffing_of(machines, goal) succeeds {
    succeeds == is_workable_staffing(staffing_of(machines, goal), machines, beat)
  }

  claim if fails BeatTooShort(problem) {
    is_workable_staffing(staffing_of(machines, goal), machines, problem.shortest)
      and not is_workable_staffing(staffing_of(machines, goal), machines, problem.shortest - 1)
  }

  claim if succeeds { has_one_tender_each(result, machines) }
  claim if succeeds {
    every group in result.groups {
      runs_as_reported(group, machines, round) and group.cycle.time == beat and result.pace == beat
    }
  }

  staffing = staffing_of(machines, goal)
  proof staffing_runs(staffing, machines, round)
  proof same_beats(staffing, machines)
  staffing.at_beat(beat)
}

// A second beat has the same answer as if it had been the first, even if that's a failure.
pub proof fn cycle_forgets_beat(cycle: Cycle, first: Tenths, second: Tenths) {
  require cycle.at_beat(first) succeeds

  claim if cycle.at_beat(second) fails problem {
    cycle.at_beat(first).at_beat(second) fails again and again == problem
  } else {
    cycle.at_beat(first).at_beat(second) succeeds
      and cycle.at_beat(first).at_beat(second) == cycle.at_beat(second)
  }
}

pub proof fn staffing_forgets_beat(staffing: Staffing, first: Tenths, second: Tenths) {
  require staffing.at_beat(first) succeeds

  claim if staffing.at_beat(second) fails problem {
    staffing.at_beat(first).at_beat(second) fails again and again == problem
  } else {
    staffing.at_beat(first).at_beat(second) succeeds
      and staffing.at_beat(first).at_beat(second) == staffing.at_beat(second)
  }
}

// A staffing can always be shown at its takt.
pub fn staffing_at_its_takt(machines: [Times], takt: Tenths) -> Staffing {
  claim never fails BeatTooShort(_)
  claim if succeeds and machines.size > 0 { result.pace == takt }

  tending.staff_to_takt(machines, takt, times => times).at_beat(takt)
}
