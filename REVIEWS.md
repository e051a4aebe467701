# Reviews

## 2027-01-07, at 46ff342: no bug found

### What was tried
All of it was from programs that had added the package.

- 30,000 lines of up to 8 machines, against a separate model that tries every split. They had many
  ties, zeros, times near the largest Int, and takts and beats within a tenth of a possible pace.
  Every plan, staffing and failure agreed, and so did each plan, staffing and group at two beats in
  turn.
- Lookups that plan or staff a cell of their own, and so fail with the package's own failures. Those
  come through unchanged. Also empty, odd and repeated names, and a missing machine with a crew of 0.
- Changing the routing data through a shared provider, a `readonly` operation, `get_or_insert`, a
  `Frozen` or `io.remove`, and altering an answer or decoding one from JSON. None compiles. A
  negative time is refused when it's assigned or decoded, and so is a negative beat.
- Random lines of 1 and 4 million machines, with crews from 1 to the largest Int. The slowest call
  took 0.5 s and 1.6 s. Staffing to the crew's pace as a takt gave the same staffing each time.

### Known gaps that could hurt a user, for the owner to decide
README.md or NOTES.md gives each of these, and each behaves as it says. A lathe and a drill are as
in README.md.

1. **A last walk of 0 is trusted.** Five lathes in a straight line, with walks of 20, 20, 20, 20 and
   0, get one tender at a takt of 600. Its real round takes 660, and nothing warns of that. With the
   line's length of 80 as the last walk, they get two.
2. **Where a ring's list starts can cost a tender.** At a takt of 600, two lathes with walks of 900
   and 20 get two tenders, though they stand 20 apart, and `plan` takes only one of them. Listed the
   other way round, they get one tender, and `plan` takes both.
3. **One slow machine makes `plan` take in every fast one.** It takes 3 of 100 drills, with no wait.
   With a one-hour machine behind them it takes all 101, and each drill waits 59.5 minutes a round.
4. **On a web page, a lookup can change the routing data.** One that added 100 to the page's run
   time on each call compiled, and a plan of two machines took that time from 500 to 700.
5. **A beat that's too short fails,** though the ticket names no such failure. A lathe's plan at 599
   gives `BeatTooShort`, with a `shortest` of 600. This is the open question in NOTES.md.

## 2027-01-07, at 603323d: a second review, no bug found

### What was tried
This looked where the review above didn't, again from programs that had added the package.

- 1,500 lines of 9 to 70 machines, against a separate model that finds the best split by dynamic
  programming. They were rings and straight lines, with ties, zeros and huge times. All 10,500
  plans, staffings and failures agreed, with a beat given to each answer. That held through a
  wrapper built for each of Python, JavaScript and Wasm.
- Lookups on real files: through a link, empty, missing, and cut short by a deadline. Each gave the
  right plan or passed its failure on. One that creates, appends to, renames, copies over or resizes
  a file doesn't compile. Nor does one that writes to a file that's already open, or changes the
  routing data from a task, an `atomic` block, an inner closure or a `with` of its own.
- Sorting, swapping, moving out or borrowing to edit the parts of an answer, none of which compiles.
- Machines that are `unique`, NaN, none, tuples or bytes, answers worked out as constants, and 40
  tasks that staff a line at once. All gave the right answers.
- Releasing and publishing the package, and callers that say `must not panic` or have claims of
  their own. With a lookup that staffs a cell itself, a true claim was proved and a false one was
  refused, the latter even with the package marked `trusted`.
- Lines of 1 and 10 million machines whose run times rise, fall or are all 0. The slowest call took
  0.35 s and 3.3 s. The program, which held four such lines, peaked at 0.2 GB and 1.8 GB.

### More gaps that could hurt a user, for the owner to decide
Each follows from what README.md says, but it warns of none of them. The five above weren't tried
again.

6. **Routing data that someone else changes during a call give a mixed answer.** Another task changed
   the lathe's run from 500 to 900 while a slow lookup was halfway through "lathe" listed four times.
   The plan was (1000, waits 400, 400, 0 and 0, 520), with no warning. That's exact for the times
   that the lookup gave, but wrong for both the old data and the new, and NOTES.md says that a name
   listed twice has the same times. A file and a shared port both did it.
7. **A lookup's own `TaktTooShort` looks like the call's.** A lookup staffed each machine's cell to
   700, inside a call with a takt of 900. Of runs of 500, 500 and 800, the third is too slow for its
   cell, but the call failed with `places` of `[0]`, which is a place in the inner list. A caller
   who prints that would blame the first machine.
8. **One slow machine leaves most of a crew unused,** much as in gap 3. A one-hour machine and then
   eight lathes, with a crew of 9, get one tender. The pace is the shortest possible, but each lathe
   waits 59 minutes a round, which matters if the machines aren't linked.
