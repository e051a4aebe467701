# tending

This Stet package is for engineers who plan manufacturing cells. It works out how many machines one
robot or operator, the *tender*, can serve, and how to staff a whole line. You give it the machines
in walking order, and a lookup that returns each one's load, unload, run and walk times, in whole
tenths of a second. Read [Limits](#limits) before you rely on an answer.

| Call | Use it to find |
|-|-|
| `plan` | The most machines, from the first on, that one tender can serve without holding them up. |
| `staff_to_takt` | The fewest tenders for the whole line, when you know the *takt*, which is the longest cycle that meets demand. |
| `staff_with_crew` | The shortest pace for the whole line, when you know how many tenders you have. |
| `at_beat` | The waits and idle time of any of those answers, when every tender starts a round on the same beat. |

## Planning for one tender

In an empty folder, start a program with `stet new . tool empty`, and add the package to it with
`stet add PATH/TO/THIS/FOLDER plant/tending`. Put this in src/main.stet, and run it with
`stet run src/main.stet`:

```stet
import plant/tending { Times }

data NoRouting { machine: Text }

fn main() {
  routing = Map<Text, Times>.of_pairs([
    ("lathe", Times { load: 60, unload: 40, run: 500, walk: 20 }),
    ("drill", Times { load: 30, unload: 20, run: 250, walk: 35 }),
  ])

  machines: List<Str> = ["drill", "lathe"]
  cycle = tending.plan(machines, machine => routing.get(machine) else fail NoRouting { machine })
  Console.print("{cycle.machine_count()} {cycle.time} {cycle.waits} {cycle.idle}")
}
```

That prints `2 600 [300, 0] 395`. One tender serves both machines in a cycle of 60 seconds. In each
round the drill waits for 30 seconds, the lathe doesn't wait, and the tender is free for 39.5.
demo/main.stet is another program to start from.

| The result | What it is |
|-|-|
| `machine_count()` | How many machines are in the group, counted from the start of the list. |
| `time` | How long one round of the group takes. |
| `waits` | How long each of its machines stands finished before its service starts. |
| `idle` | How long the tender neither works nor walks in a round. |

A machine can be a name, a number or a record of yours. The lookup is asked about every machine
once, in order. It may read a table, a file or a `readonly` port, but can't change them. An empty
list gives a group of no machines, and times of 0. Two plans can be compared with `==`.

### How the group is chosen

The tender unloads and loads each machine, and walks on while it runs. The cycle is the longest
unload + load + run in the group. The tender *keeps up* if its work and walking fit within that, and
the group is the most machines, from the first on, that it keeps up with. So a faster machine waits
for the slowest, but the tender never holds up the cell.

The list is a closed route: each machine's `walk` leads to the next in the list, and the last one's
leads back to the first. In each round the tender goes out from the group's first machine to its
last, and returns by the shorter of two ways:

- It goes back over its steps, which takes as long as the way out.
- It goes onward round the route, past any machines outside the group, without serving them.

Its walking is the way out plus that way back, so the tender of a single machine doesn't walk.

## Staffing the whole line

```stet
import plant/tending { Times }

fn main() {
  lathes = List.filled(12, Times { load: 60, unload: 40, run: 500, walk: 20 })

  to_takt = tending.staff_to_takt(lathes, takt: 900, lookup: times => times)
  with_crew = tending.staff_with_crew(lathes, crew: 5, lookup: times => times)
  for staffing in [to_takt, with_crew] {
    firsts = staffing.groups.map(group => group.first)
    Console.print("{staffing.tender_count()} {staffing.pace} {firsts}")
  }
}
```

That prints `2 800 [0, 6]` and then `3 600 [0, 4, 8]`. Two tenders meet a takt of 90 seconds, with
10 to spare. Of a crew of five, three are enough for the lathes' own pace.

Both calls choose a *split*, which cuts the list into groups of one or more neighbors, with a tender
for each. The machines and the lookup are as for `plan`.

- `staff_to_takt` gives the fewest tenders whose pace is no longer than the takt, and the shortest
  pace that so many can keep.
- `staff_with_crew` gives the shortest pace that the crew can keep, with the fewest of them that
  keep it.
- Of splits that tie on tenders and pace, you get the one whose first group is largest, then whose
  second is, and so on.

| The result | What it is |
|-|-|
| `tender_count()` | How many tenders it takes. |
| `pace` | The longest cycle time of any group. |
| `groups` | Each tender's group, in walking order. Its `first` is its first machine's place in the list, counted from 0, and its `cycle` has the same parts as a plan. |

A tender walks as in a plan. Its way onward passes the later machines, and then those before its
group. But here the tender may set the pace: a group's cycle is the longer of its longest unload +
load + run, and its tender's work and walking. So all of a group's machines may wait. A cycle isn't
stretched to the takt or to another group's, unless you call `at_beat`.

An empty list gives no tenders and a pace of 0, for any takt or crew. Two staffings can be compared
with `==`.

## At the line's beat

On a linked line, every tender starts a round on the same *beat*, usually the takt, however soon it
could get round. Call `at_beat` on a plan, a staffing or one group's `cycle` to get its figures at
that beat. Here's a staffing at its takt:

```stet
import plant/tending { Times }

fn main() {
  lathe = Times { load: 60, unload: 40, run: 500, walk: 20 }
  drill = Times { load: 30, unload: 20, run: 250, walk: 35 }
  machines = [lathe, lathe, lathe, lathe, drill, drill, drill]
  takt = 700

  staffing = tending.staff_to_takt(machines, takt, times => times)
  for group in staffing.at_beat(takt).groups {
    Console.print("{group.first} {group.cycle.time} {group.cycle.waits} {group.cycle.idle}")
  }
}
```

That prints `0 700 [100, 100, 100, 100] 180` and then `4 700 [400, 400, 400] 410`. The drills'
tender is free for 41 seconds in each beat, though for only 1 in its own cycle of 30.

- A cycle's time becomes the beat. Each wait, and the idle time, changes by as much as the time did.
- In a staffing, every group's cycle is put to the beat, and the pace is the beat.
- You get a new `Cycle` or `Staffing`, which can be compared with the original by `==`. You can give
  it another beat, longer or shorter, and the answer is the same as for the original.
- A plan or a staffing of no machines comes back the same at any beat.

## Failures

If the lookup fails, the call asks about no more machines, and fails in the same way. That comes
before any of the package's own failures:

| Failure | From | When |
|-|-|-|
| `CycleTooLong` | `plan`, `staff_with_crew` | The plan's cycle, or the crew's shortest pace, is more than an Int can hold. |
| `TaktTooShort` | `staff_to_takt` | A machine's unload + load + run exceeds the takt. Its `places` lists every such machine, in order. |
| `NoCrew` | `staff_with_crew` | The crew is 0, and the list isn't empty. |
| `BeatTooShort` | `at_beat` | A tender would reach a running machine, or wouldn't get round in time. Its `shortest` is the shortest beat that would work, which is the `time` or `pace` from before any beat was given. |

## Limits

### The route

- **If your machines stand in a straight line, give the line's whole length as the last one's
  walk.** The package trusts that walk, so a 0 there would promise a way back that doesn't exist.
- **The tender takes no shortcuts,** such as one across a ring. It has only the two ways back.
- **No group runs past the list's end to its start.** So if your machines stand in a ring, starting
  the list elsewhere can save a tender. At a takt of 600, four of the example's lathes with walks of
  500, 20, 500 and 20 take three tenders, but only two if the list starts at the second.
- **Don't staff a line by calling `plan` again on the remaining machines,** since they aren't a
  closed route.

### The answers

- **One slow machine can bring many fast ones into a plan.** The group is the largest that fits,
  even if a smaller one doesn't. Of a hundred of the example's drills it takes three, but with a
  one-hour machine behind them it takes all 101, and each drill waits 59.5 minutes.
- **One slow machine can leave most of a crew unused, while the other machines wait.** The slowest
  sets a floor under the pace, and `staff_with_crew` uses no tender who wouldn't shorten the pace. A
  one-hour machine and eight lathes get one tender from a crew of nine, and each lathe waits 59
  minutes.
- **A beat doesn't staff the line again.** A staffing keeps its tenders and groups, even if fewer
  could keep the beat, and a beat that's too short for them fails.
- **Waits and idle time are those of a cell that has settled into its rhythm,** and not of its first
  rounds.

### The lookup and its numbers

- **Look up from a copy of the routing data that doesn't change.** An answer is for the times that
  the lookup gave. If someone else changes the data during a call, it can mix old times with new.
- **A lookup that plans or staffs a cell itself should fail with a type of its own.** Its failure is
  passed on unchanged, even if it's one of the package's own. So the `places` of its `TaktTooShort`
  would be taken for places in your list.
- **A lookup can't send a request,** even a GET, so fetch remote times into a table first.
- **Don't use the package on a web page.** Stet's `readonly` is weaker there, and doesn't stop a
  lookup from changing the page's state, even its routing data, or sending a request.
- **A negative time, takt, beat or crew panics.** Each is checked as it goes into a `Times` or a
  call. Convert a number from outside with `tending.Tenths.of(n)`, or for a crew with
  `tending.Crew.of(n)`, which return none for a negative one.

## What's proved

The proofs cover any list of machines, with any times, takt, crew and beat of 0 or more. They assume
that memory doesn't run out, and that a tender walks as described above. A plan or a staffing here
is one that hasn't been given a beat, except where a beat is mentioned.

- **The figures are real,** in a plan and in each group of a staffing, with or without a beat. The
  tender keeps to the cycle, and is free for exactly the idle time. It never reaches a running
  machine, so no wait is negative, and each machine has stood for just the wait that's reported.
- **A plan has the largest group that the tender keeps up with,** and no shorter cycle would work
  for it. It has at least one machine, unless the list is empty, and some machine never waits.
  Adding the next machine would lengthen the cycle, and in any larger group every machine would
  wait.
- **A staffing is the best split,** by the three rules under "Staffing the whole line". Every
  machine has exactly one tender, no shorter cycle would work for any group, and the pace is the
  longest of the cycles.
- **A beat changes only the waits and idle time,** so that every cycle's time, and the pace, is the
  beat. With no machines, nothing changes. A second beat has the same answer or failure as if it had
  been the first, and a staffing's takt is never too short for it.
- **The calculation always ends and never panics.** A plan fails only if its cycle is too long,
  however much the walks add up to. A staffing or a beat fails just when the table of failures says,
  with the `places` or `shortest` that it describes.

Stet proves a call separately for each kind of lookup. For these four kinds, it's proved that the
lookup's failure is never swallowed or made up, and that a plan is for the times that the lookup
gave. For the first three, so is a staffing.

1. The machines are Ints, and the lookup can't fail and uses no port or file.
2. The machines are names, and the lookup uses no port or file, and can fail with a `NoRouting` like
   the example's. The caller gets its first failure, unchanged.
3. The lookup is the example's, with any table. The call always ends and never panics, and fails
   with `NoRouting` just when a machine isn't in the table.
4. The lookup asks a `readonly` port for a name's times. Each machine is looked up once, in order,
   and none after one that isn't found. The failure names that machine.

Other lookups run the same code, but the proofs don't cover them, or your own types of machine or
failure, even your copy of `NoRouting`. To have yours proved, put a claim on your function that
makes the call, as test/own_lookups.sh does for `plan`. Nothing is proved of what your lookup itself
does, so it could give wrong times, panic or never end.

## What's only tested

- A tender with no timetable, who serves each machine as soon as it can, settles into the same
  cycle, with or without a beat. tests/shop_floor.tests simulates one.
- `tender_count()` and a group's `machine_count()` are the numbers of `groups` and `waits`, which
  are what the proofs count.
- A staffing is for the times that a port gave.
- `plan` asks a lookup that reads files about the right machines, and passes its failure on.
- The compiler refuses a lookup that changes a table, a port or a file. It also refuses a caller
  that alters a `Cycle`, a `Staffing` or a `Group`, or makes one up.
- A negative number panics, and `Tenths.of` and `Crew.of` return none for one.
- Another package can compare two answers, and print each failure's message.
- A built program staffs a million machines in under two seconds, and gives them a beat in under two
  more.
- The examples print what this page says.

## Working on the package

Check a change with `stet prove --thorough`, and then `stet test --thorough --scripts`. NOTES.md has
the rules that must always hold.

| Where | What's there |
|-|-|
| tending.stet, staffing.stet, beat.stet | The calls and their answers. |
| search.stet | The search for the best split. |
| definitions.stet | The terms that the code's claims are written in. |
| guarantees/ | Claims made by calling the package, most of them judged by a timetable of the tender's rounds. proved.stet gathers them. |
| proofs/ | Lemmas and saved searches, which only help the prover. |
| tests/ | The tests, by subject. |
| test/ | Scripts that try the package from another program. |

The definitions, the timetable and the simulated tender each check the code independently, so keep
them apart from it and from each other.
