// The harms that a staffing must never do, judged by the timetable.

part of proved

// The claims hold for any round, and for any other split and pace that someone might propose.
pub fn takt_does_no_harm(
  machines: [Times],
  takt: Tenths,
  round: Size,
  other: List<Size>,
  other_pace: Int,
) -> Staffing {
  // A takt is only refused if nobody could meet it.
  claim if is_workable_split(machines, other, takt) { succeeds }

  claim if succeeds { has_one_tender_each(result, machines) }
  claim if succeeds {
    every group in result.groups {
      runs_as_reported(group, machines, round) and group.cycle.time <= result.pace <= takt
    }
  }

  // No tender is wasted, and nor is any time.
  claim if succeeds and is_workable_split(machines, other, takt) {
    other.size - 1 >= result.tender_count()
  }

  claim if succeeds
      and is_workable_split(machines, other, other_pace)
      and other.size - 1 <= result.tender_count() {
    other_pace >= result.pace
  }

  // Without this step, the claim about a refused takt takes a long search.
  proof split_leaves_none_too_slow(machines, other, takt)

  proof workable_split_counts(machines, other, takt)
  proof workable_split_counts(machines, other, other_pace)
  staffing = tending.staff_to_takt(machines, takt, times => times)
  proof staffing_runs(staffing, machines, round)
  staffing
}

pub fn crew_does_no_harm(
  machines: [Times],
  crew: tending.Crew,
  round: Size,
  other: List<Size>,
  other_pace: Int,
) -> Staffing {
  claim if succeeds {
    has_one_tender_each(result, machines) and result.tender_count() <= crew
  }

  claim if succeeds {
    every group in result.groups {
      runs_as_reported(group, machines, round) and group.cycle.time <= result.pace
    }
  }

  // A crew that could keep some pace isn't refused, and is given one that's as short.
  claim if is_workable_split(machines, other, other_pace) and other.size - 1 <= crew {
    succeeds and result.pace <= other_pace
  }

  // No tender is wasted.
  claim if succeeds and is_workable_split(machines, other, result.pace) {
    other.size - 1 >= result.tender_count()
  }

  proof workable_split_counts(machines, other, other_pace)
  staffing = tending.staff_with_crew(machines, crew, times => times)
  proof staffing_runs(staffing, machines, round)
  staffing
}

// This lets one claim about a lookup or a beat cover both ways to staff a line.
pub type Goal = takt(Tenths) | crew(tending.Crew)

fn staff<Machine, E>(
  machines: [Machine],
  goal: Goal,
  lookup: readonly fn(Machine) -> Times fails E,
) -> Staffing {
  match goal {
    :takt(takt) => tending.staff_to_takt(machines, takt, lookup)
    :crew(crew) => tending.staff_with_crew(machines, crew, lookup)
  }
}
