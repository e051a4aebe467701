#!/bin/sh
# A built program staffs a million machines in under two seconds, by either call, and then shows
# them at a beat in under two more.
set -e
. test/helpers.sh

make_folder_in_package

cat > "$folder/main.stet" <<'END'
import random
import tending { Staffing, Times }

const million = 1_000_000
const most = Int.max_value()

fn check<E>(name: Str, tenders: Int, pace: Int, staff: fn() -> Staffing fails E) {
  start = Clock.monotonic()
  staffing = staff()
  took = Clock.monotonic() - start

  Console.print("{name}: {staffing.tender_count()} tenders, pace {staffing.pace}, in {took}")
  if staffing.tender_count() != tenders or staffing.pace != pace { panic("the answer is wrong") }
  if took >= 2s { panic("that's too slow") }
}

fn check_both(name: Str, machines: [Times], takt: Int, tenders: Int, pace: Int) {
  check("{name}, to a takt", tenders, pace, () => {
    tending.staff_to_takt(machines, takt, times => times)
  })

  check("{name}, with a crew", tenders, pace, () => {
    tending.staff_with_crew(machines, tenders, times => times)
  })

  staffing = tending.staff_to_takt(machines, takt, times => times)
  check("{name}, at a beat", tenders, most, () => staffing.at_beat(most))
}

fn main() {
  lathe = Times { load: 60, unload: 40, run: 500, walk: 20 }
  lathes = List.filled(million, lathe)
  check_both("one group", lathes, takt: most, tenders: 1, pace: 120 * million)
  check_both("groups of four", lathes, takt: 600, tenders: million / 4, pace: 600)

  far = Times { ..lathe, walk: most }
  check_both("groups of one", List.filled(million, far), takt: most, tenders: million, pace: 600)

  // This is the slowest kind of line: the search takes all its steps, and the groups' sizes can't
  // be predicted. The first machine sets the pace, and each long walk ends a group.
  var rng = random.new(1)
  var uneven = List.filled_by(million, _ => if rng.below(2) == 0 { lathe } else { far })
  uneven[0].run = most / 2
  tenders = 1 + uneven[..million - 1].count(machine => machine.walk == most)
  check_both("uneven groups", uneven, takt: most, tenders: tenders, pace: most / 2 + 100)
}
END

stet build "$folder/main.stet" -o "$folder/main"
"$folder/main"
