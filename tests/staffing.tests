// Staffing a whole line, as a planner meets it.
import tending { CycleTooLong, NoCrew, TaktTooShort, Times }
import ./helpers {
  Figures, drill, figures, huge, instant, lathe, lathes, longest, most, plan, summary, to_takt,
  with_crew,
}

test "a crew shares the line so as to keep the shortest pace" {
  // Eight lathes and one would have a pace of 980.
  expect summary(with_crew([lathe; 9], 2)) == (2, 660, [(0, 660, [60; 5], 0), (5, 600, [0; 4], 80)])
}

test "a tender may set the pace, and then every machine waits" {
  expect summary(with_crew([lathe; 9], 1)) == (1, 1080, [(0, 1080, [480; 9], 0)])
}

test "tenders who wouldn't shorten the pace are left out, and the first groups are the largest" {
  expect summary(with_crew([lathe; 9], each(3, 50, most)))
    == (3, 600, [(0, 600, [0; 4], 80), (4, 600, [0; 4], 80), (8, 600, [0], 500)])
}

test "one slow machine can leave most of a crew unused, while the others wait" {
  machines = [Times { ..lathe, run: 35_900 }] + List.filled(8, lathe)
  expect summary(with_crew(machines, 9))
    == (1, 36_000, [(0, 36_000, [0] + List.filled(8, 35_400), 34_920)])
}

test "huge walks only fail a crew that has to walk them" {
  machines = lathes([most, most])
  expect summary(with_crew(machines, 2)) == (2, 600, [(0, 600, [0], 500), (1, 600, [0], 500)])
  expect with_crew(machines, 1) fails CycleTooLong {}
}

test "a pace may be as long as the largest Int, and no longer" {
  expect summary(with_crew([longest], 1)) == (1, most, [(0, most, [0], most - 2)])
  expect with_crew([lathe, Times { ..longest, load: 2 }], 2) fails CycleTooLong {}

  // Here it's the tender who takes that long.
  expect with_crew(lathes([most - 200, 0]), 1).pace == most
  expect with_crew(lathes([most - 200, 1]), 1) fails CycleTooLong {}
}

test "machines that take no time still need a tender" {
  expect summary(with_crew([instant; 3], 2)) == (1, 0, [(0, 0, [0; 3], 0)])
}

test "no machines need no crew" {
  expect summary(with_crew([], each(0, 1, most))) == (0, 0, [])
}

test "a crew of 0 fails, even where any other crew's cycle would be too long" {
  expect with_crew([each(lathe, Times { ..lathe, run: most })], 0) fails NoCrew {}
  expect "{NoCrew {}}" == "a crew of 0 can't tend any machines"
}

test "a takt gets the fewest tenders that meet it, and their cycles aren't stretched to it" {
  expect summary(to_takt([lathe; 12], each(900, 800)))
    == (2, 800, [(0, 800, [200; 6], 0), (6, 800, [200; 6], 0)])
  expect summary(to_takt([lathe; 12], 799))
    == (3, 600, [(0, 600, [0; 4], 80), (4, 600, [0; 4], 80), (8, 600, [0; 4], 80)])
}

test "a takt gets the same staffing as the smallest crew that meets it" {
  (takt, crew) = each((1080, 1), (1079, 2), (600, 3))
  expect to_takt([lathe; 9], takt) == with_crew([lathe; 9], crew)
}

test "a first group's cycle equals the plan for the same machines" {
  cycle = to_takt([lathe; 9], 600).groups[0].cycle
  expect cycle == plan([lathe; 9])
  expect figures(cycle) == Figures(600, [0; 4], 80)
}

test "the last machine's walk is trusted, even if it's 0" {
  expect summary(to_takt(lathes([20, 20, 20, 20, 0]), 600)) == (1, 600, [(0, 600, [0; 5], 20)])
  expect summary(to_takt(lathes([20, 20, 20, 20, 80]), 600))
    == (2, 600, [(0, 600, [0; 4], 80), (4, 600, [0], 500)])
}

test "a later group's way back can be onward, past the machines before it" {
  // The second tender's way out is 250, and its way back is 60.
  expect summary(to_takt(lathes([10, 10, 10, 10, 10, 250, 10]), 600))
    == (2, 600, [(0, 600, [0; 5], 20), (5, 600, [0; 2], 90)])
}

test "a group's cycle isn't stretched to another group's" {
  machines = [lathe, lathe, lathe, lathe, drill, drill, drill]
  expect summary(to_takt(machines, 700)) == (2, 600, [(0, 600, [0; 4], 80), (4, 300, [0; 3], 10)])
  expect with_crew(machines, 1).pace == 735
}

test "a takt that's too short lists every machine that can't meet it" {
  mixed = [drill, lathe, drill, Times { ..lathe, run: 700 }]
  expect to_takt(mixed, 599) fails TaktTooShort { places: [1, 3] }
  expect to_takt(mixed, 600) fails TaktTooShort { places: [3] }
  expect summary(to_takt(mixed, 800)) == (1, 800, [(0, 800, [500, 200, 500, 0], 390)])

  expect "{TaktTooShort { places: [1, 3] }}"
    == "the takt is too short for the machines at these places, counted from 0: [1, 3]"
}

test "huge walks don't fail a takt, and a huge machine is just too slow for it" {
  expect summary(to_takt(lathes([most, most]), most))
    == (2, 600, [(0, 600, [0], 500), (1, 600, [0], 500)])

  expect to_takt([lathe, huge], most) fails TaktTooShort { places: [1] }
}

test "no machines meet any takt" {
  expect summary(to_takt([], each(0, 600, most))) == (0, 0, [])
}

test "starting a ring elsewhere can save a tender" {
  expect to_takt(lathes([500, 20, 500, 20]), 600).tender_count() == 3
  expect to_takt(lathes([20, 500, 20, 500]), 600).tender_count() == 2
}
