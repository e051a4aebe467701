#!/bin/sh
# A program builds if its lookup reads the routing data, and doesn't if its lookup changes them.
set -e

mkdir -p tmp
folder=$(mktemp -d tmp/readonly.XXXXXX)
trap 'rm -r "$folder"' EXIT

# Checks a program that passes $call a lookup which begins with the given statement.
check_lookup() {
  cat > "$folder/main.stet" <<END
import io
import tending { Times }
import web

port Routing {
  run_time() readonly -> Int
  set_run_time(run: Int)
}

type Store { run: Int = 5 }

Store is Routing {
  fn run_time(self) -> Int { @run }
  fn set_run_time(edit self, run: Int) { @run = run }
}

fn main() {
  var times = Times { load: 1, unload: 1, run: 5, walk: 1 }
  with Routing = Store {} {
    _ = tending.$call, _ => {
      $1
      times
    })
  }
}
END
  stet check "$folder/main.stet" > "$folder/report" 2>&1
}

accepts() {
  check_lookup "$1" || { echo "$call refused: $1"; cat "$folder/report"; exit 1; }
}

refuses() {
  if check_lookup "$1"; then echo "$call accepted: $1"; exit 1; fi
  grep -q "error: $2:" "$folder/report" || { echo "not $2: $1"; cat "$folder/report"; exit 1; }
}

for call in 'plan([1, 2]' 'staff_to_takt([1, 2], 600' 'staff_with_crew([1, 2], 1'; do
  accepts '_ = times.run'
  accepts '_ = Routing.run_time()'
  accepts '_ = io.read("routing.csv")'
  refuses 'times.run = 0' capture-edited
  refuses 'Routing.set_run_time(0)' effect-not-allowed
  refuses 'io.save("routing.csv", "")' effect-not-allowed
  refuses '_ = web.get_text("/times")' effect-not-allowed
done
