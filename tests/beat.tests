// A plan or a staffing at the line's beat, as a planner meets it.
import tending { BeatTooShort, Staffing, Times }
import ./helpers {
  Figures, drill, figures, instant, lathe, most, plan, summary, to_takt, with_crew,
}

fn lathes_and_drills() -> Staffing {
  to_takt([lathe, lathe, lathe, lathe, drill, drill, drill], 700)
}

test "a plan's waits and idle time grow with its time, and the plan stays as it was" {
  cycle = plan([drill, lathe])
  expect figures(cycle.at_beat(700)) == Figures(700, [400, 100], 495)
  expect figures(cycle) == Figures(600, [300, 0], 395)
  expect cycle.at_beat(600) == cycle
}

test "one group's cycle can be given a beat that's shorter than the staffing's pace" {
  drills = lathes_and_drills().groups[1].cycle
  expect figures(drills) == Figures(300, [0; 3], 10)
  expect figures(drills.at_beat(400)) == Figures(400, [100; 3], 110)
}

test "a plan can be brought back from a longer beat" {
  cycle = plan([drill, lathe])
  expect cycle.at_beat(each(900, most)).at_beat(600) == cycle
}

test "a beat may be as long as the largest Int" {
  expect figures(plan([lathe]).at_beat(most)) == Figures(most, [most - 600], most - 100)
}

test "a plan of no machines is the same at any beat" {
  expect figures(plan([]).at_beat(each(0, 600, most))) == Figures(0, [], 0)
}

test "a plan of machines that take no time still has rounds" {
  cycle = plan([instant])
  expect figures(cycle.at_beat(600)) == Figures(600, [600], 600)
  expect cycle.at_beat(600).at_beat(0) == cycle
}

test "a beat fails if a machine would still be running, though the tender has time to spare" {
  cycle = plan([drill, lathe])
  beat = each(599, 0)
  expect cycle.at_beat(beat) fails BeatTooShort { shortest: 600 }
  expect cycle.at_beat(most).at_beat(beat) fails BeatTooShort { shortest: 600 }

  expect "{BeatTooShort { shortest: 600 }}"
    == "the beat is too short: it has to be at least 600 tenths of a second"
}

test "a beat fails if the tender couldn't get round, though every machine has time to spare" {
  cycle = with_crew([lathe; 12], 2).groups[0].cycle
  expect figures(cycle) == Figures(800, [200; 6], 0)
  expect cycle.at_beat(799) fails BeatTooShort { shortest: 800 }
  expect cycle.at_beat(900).at_beat(799) fails BeatTooShort { shortest: 800 }
}

test "every group is put to the beat, and the staffing stays as it was" {
  staffing = lathes_and_drills()
  expect summary(staffing.at_beat(700))
    == (2, 700, [(0, 700, [100; 4], 180), (4, 700, [400; 3], 410)])
  expect summary(staffing) == (2, 600, [(0, 600, [0; 4], 80), (4, 300, [0; 3], 10)])
}

test "at a staffing's own pace, its faster groups are still stretched" {
  expect summary(lathes_and_drills().at_beat(600))
    == (2, 600, [(0, 600, [0; 4], 80), (4, 600, [300; 3], 310)])
}

test "tenders who set the pace are free for the rest of a longer beat" {
  staffing = with_crew([lathe; 12], 2)
  expect staffing.pace == 800
  expect summary(staffing.at_beat(900))
    == (2, 900, [(0, 900, [300; 6], 100), (6, 900, [300; 6], 100)])
}

test "a staffing keeps its tenders, though fewer could keep the beat" {
  expect to_takt([lathe; 9], 1080).tender_count() == 1
  expect summary(with_crew([lathe; 9], 3).at_beat(1080))
    == (3, 1080, [(0, 1080, [480; 4], 560), (4, 1080, [480; 4], 560), (8, 1080, [480], 980)])
}

test "a staffing can be given another beat, and so can one of its groups" {
  staffing = lathes_and_drills()
  stretched = staffing.at_beat(each(900, 600, most))
  expect stretched.at_beat(700) == staffing.at_beat(700)
  expect stretched.groups[1].cycle.at_beat(300) == staffing.groups[1].cycle
}

test "a staffing of no machines is the same at any beat" {
  expect summary(with_crew([], 1).at_beat(each(0, 600, most))) == (0, 0, [])
}

test "a beat that's too short for a staffing gives the shortest for all of its groups" {
  // A long walk keeps the groups apart. The first one could keep a beat of 300.
  far_drill = Times { ..drill, walk: 9000 }
  staffing = with_crew([far_drill, Times { ..lathe, walk: 9000 }, far_drill], 3)
  expect staffing.groups.map(group => group.cycle.time) == [300, 600, 300]

  beat = each(599, 299, 0)
  expect staffing.at_beat(beat) fails BeatTooShort { shortest: 600 }
  expect staffing.at_beat(900).at_beat(beat) fails BeatTooShort { shortest: 600 }
}
