# tending

A Stet package that works out how many machines one robot or operator, the *tender*, can serve.
Give it the machines in walking order and a lookup for their times, in whole tenths of a second.
It isn't meant for web pages.

Add it to your program with `stet add PATH/TO/THIS/FOLDER plant/tending`, and then:

```stet
import plant/tending { Times }

data NoRouting { machine: Text }

fn main() {
  routing = Map<Text, Times>.of_pairs([
    ("lathe", Times { load: 60, unload: 40, run: 500, walk: 20 }),
    ("drill", Times { load: 30, unload: 20, run: 250, walk: 35 }),
  ])

  machines: List<Str> = ["drill", "lathe"]
  cycle = tending.plan(machines, machine => routing.get(machine) else fail NoRouting { machine })
  Console.print("{cycle.machine_count()} {cycle.time} {cycle.waits} {cycle.idle}")
}
```

That prints `2 600 [300, 0] 395`. demo/main.stet is another program to start from.

| The result | What it is |
|-|-|
| `machine_count()` | How many machines are in the group, counted from the start of the list. |
| `time` | How long one round of the group takes. |
| `waits` | How long each of its machines stands finished before its service starts. |
| `idle` | How long the tender neither works nor walks in a round. |

- A machine can be a name, a number or a record of yours. The lookup is asked about every machine
  once, in order. It may read a table, a file or a `readonly` port, but can't change them. It can't
  send a request, even a GET, so fetch remote times into a table first.
- If the lookup fails, `plan` asks about no more machines, and fails in the same way. Its only
  failure of its own is `CycleTooLong`, for a cycle that's more than an Int can hold.
- A time can't be negative, and building a `Times` from a negative number panics. Convert a number
  from outside with `tending.Tenths.of(n)`, which returns none for one.
- An empty list gives a group of no machines, and times of 0.
- Two plans can be compared with `==`.

## How the group is chosen

The tender unloads and loads each machine, and walks on while it runs. The cycle is the longest
unload + load + run in the group. The tender *keeps up* if its work and walking fit within that, and
the group is the most machines, from the first on, that it keeps up with. So a faster machine waits
for the slowest, but the tender never holds up the cell. Waits and idle time are those of a cell
that has settled into its rhythm, and not of its first rounds.

The group is the largest that fits, even if a smaller one doesn't. Of a hundred of the example's
drills it takes three, but with a one-hour machine behind them it takes all 101, and each drill
waits 59.5 minutes.

The list is a closed route: each machine's `walk` leads to the next in the list, and the last one's
leads back to the first. In each round the tender goes out from the group's first machine to its
last, and returns by the shorter of two ways:

- Back over its steps, which takes as long as the way out.
- Onward round the route, past any machines outside the group, without serving them.

Its walking is the way out plus that way back, so the tender of a single machine doesn't walk.

The package knows of no other shortcut, such as one across a ring, and it trusts the last machine's
walk. **If your machines stand in a straight line, give the line's whole length as the last one's
walk.** A 0 there would promise a way back that doesn't exist.

## What's proved

For any list of times:

- No machine's wait is negative. A tender that starts a round every `time` tenths never reaches a
  running machine, and each machine has stood for just the wait that's reported.
- A tender that walks out to the group's last machine, and back to its first by the shorter way,
  keeps to the cycle and is free for exactly the idle time. No shorter cycle would work.
- The tender keeps up with the group, so some machine never waits. The group has at least one
  machine, unless the list is empty.
- Any cycle that took in the next machine would be longer. With that machine or any more, every
  machine would wait, by either way back.
- The calculation always ends and never panics, and only fails if the cycle is too long for an Int,
  however much the walks add up to.

`plan` gives that answer for the times that its lookup gives. This is proved for each kind of lookup
below, and a lookup's failure is never swallowed or made up.

| The lookup | What else is proved |
|-|-|
| Any lookup of Ints that can't fail, and uses no port or file | |
| Any lookup of names that uses no port or file, and can fail with a `NoRouting` like the example's | The caller gets the first failure, unchanged. |
| The example's, with any table | It fails with `NoRouting` just when a machine isn't in the table. `plan` always ends and never panics. |
| One that asks a `readonly` port for a name's times, whatever the port answers | Each machine is looked up once, in order, and none after one that isn't found. The failure names that machine. |

The package's proofs stop there. `plan` runs the same code for other lookups and for your own types
of machine or failure, even your copy of `NoRouting`, but Stet proves each use separately. To have
yours proved, put a claim on your function that calls `plan`. test/own_lookups.sh does that for a
record, a failure of its own and a lookup that reads files, and proves that a plan is the right one
for the times that were looked up.

Nothing is proved of your own lookup, which could give wrong times, panic or never end. The proofs
assume that memory doesn't run out, and take the walks as they're described above.

## What's checked in other ways

- The compiler refuses a lookup that changes a table, a port or a file, and a caller that alters a
  `Cycle` or makes one up. Scripts in test/ try each. Don't use the package on a web page, where
  Stet's `readonly` is weaker, and doesn't stop a lookup from changing the page's state, even its
  routing data, or sending a request.
- A time is checked at run time as it goes into a `Times`, unless the compiler can see that it isn't
  negative.

## What's only tested

- That a lookup which reads files is asked about the right machines, and its failure is passed on.
- That a negative time panics, that `Tenths.of` returns none for one, and `CycleTooLong`'s message.
- That a tender with no timetable, who serves each machine as soon as it can, settles into the same
  cycle. tests/shop_floor.tests simulates one.
- That the example prints what this page says. test/readme.sh runs it in a new program.
- That another package can compare two plans. test/importer.sh tries it.
