# Reviews

## 2027-01-07, at 46ff342: no bug found

### What was tried
All of it was from programs that had added the package.

- 30,000 lines of up to 8 machines, against a separate model that tries every split. They had many
  ties, zeros, times near the largest Int, and takts and beats within a tenth of a possible pace.
  Every plan, staffing and failure agreed, and so did each plan, staffing and group at two beats in
  turn.
- Lookups that plan or staff a cell of their own, and so fail with the package's own failures. Those
  come through unchanged. Also empty, odd and repeated names, and a missing machine with a crew of 0.
- Changing the routing data through a shared provider, a `readonly` operation, `get_or_insert`, a
  `Frozen` or `io.remove`, and altering an answer or decoding one from JSON. None compiles. A
  negative time is refused when it's assigned or decoded, and so is a negative beat.
- Random lines of 1 and 4 million machines, with crews from 1 to the largest Int. The slowest call
  took 0.5 s and 1.6 s. Staffing to the crew's pace as a takt gave the same staffing each time.

### Known gaps that could hurt a user, for the owner to decide
README.md or NOTES.md gives each of these, and each behaves as it says. A lathe and a drill are as
in README.md.

1. **A last walk of 0 is trusted.** Five lathes in a straight line, with walks of 20, 20, 20, 20 and
   0, get one tender at a takt of 600. Its real round takes 660, and nothing warns of that. With the
   line's length of 80 as the last walk, they get two.
2. **Where a ring's list starts can cost a tender.** At a takt of 600, two lathes with walks of 900
   and 20 get two tenders, though they stand 20 apart, and `plan` takes only one of them. Listed the
   other way round, they get one tender, and `plan` takes both.
3. **One slow machine makes `plan` take in every fast one.** It takes 3 of 100 drills, with no wait.
   With a one-hour machine behind them it takes all 101, and each drill waits 59.5 minutes a round.
4. **On a web page, a lookup can change the routing data.** One that added 100 to the page's run
   time on each call compiled, and a plan of two machines took that time from 500 to 700.
5. **A beat that's too short fails,** though the ticket names no such failure. A lathe's plan at 599
   gives `BeatTooShort`, with a `shortest` of 600. This is the open question in NOTES.md.
