#!/bin/sh
# A program builds if its lookup reads the routing data, and doesn't if its lookup changes them.
set -e
. test/helpers.sh

make_folder_in_package

# Prints a program that passes $call a lookup which begins with the given statement.
program_with() {
  cat <<END
import io
import tending { Times }
import web

port Routing {
  run_time() readonly -> Int
  set_run_time(run: Int)
}

type Store { run: Int = 5 }

Store is Routing {
  fn run_time(self) -> Int { @run }
  fn set_run_time(edit self, run: Int) { @run = run }
}

fn main() {
  var times = Times { load: 1, unload: 1, run: 5, walk: 1 }
  with Routing = Store {} {
    _ = tending.$call, _ => {
      $1
      times
    })
  }
}
END
}

for call in 'plan([1, 2]' 'staff_to_takt([1, 2], 600' 'staff_with_crew([1, 2], 1'; do
  accepts '_ = times.run'
  accepts '_ = Routing.run_time()'
  accepts '_ = io.read("routing.csv")'
  refuses 'times.run = 0' capture-edited
  refuses 'Routing.set_run_time(0)' effect-not-allowed
  refuses 'io.save("routing.csv", "")' effect-not-allowed
  refuses '_ = web.get_text("/times")' effect-not-allowed
done
