# Notes

## Rules that always hold
Of a plan, and of each group in a staffing, whether or not it has been given a beat:

1. No machine's wait is negative: the tender never reaches a machine that's still running.
2. A tender who really walks the round, out to the group's last machine and back to its first, keeps
   to the cycle, and is free for exactly the idle time. It returns by the shorter of two ways: back
   over its steps, or onward round the whole route. The tender of a single machine doesn't walk.
3. The answer is exact, for the times that the lookup gave. Nothing is rounded or wraps around, and
   walks that are too long to add up in an Int fail nothing, unless a crew's pace has to hold them.
4. A lookup can read the routing data, but can't change it. The package isn't meant for web pages.
5. A finished plan or staffing never changes, even when it's given a beat. A caller can read one,
   but can't alter it or make one up.

Before a beat is given:

6. A cycle is no longer than it has to be. It's the longer of the group's longest unload + load +
   run, and its tender's work and walking. A staffing's pace is the longest of its cycles.
7. A plan's group is the largest that the tender keeps up with, even if it doesn't keep up with a
   smaller one, so its slowest machine never waits. Adding the next machine would lengthen the cycle
   and make every machine wait.
8. In a staffing, every machine has exactly one tender. A group is one or more neighbors in the
   list, and never runs past the list's end to its start.
9. A staffing is the best split. To a takt, it has the fewest tenders whose pace is within the takt,
   and then the shortest pace. With a crew, it has the shortest pace that the crew can keep, and
   then the fewest tenders. Of splits that tie, it's the one whose first group is largest, then
   whose second is, and so on.

At a beat:

10. Every cycle's time is the beat, and so is a staffing's pace, but only the waits and idle time
    make up the difference. Each tender has the same machines, and works and walks for just as long.
    With no machines there are no rounds, so nothing changes.
11. A second beat, longer or shorter, has the same answer as if it had been the first.
12. A beat fails with `BeatTooShort` just when it would make a wait or an idle time negative. The
    failure gives the shortest beat that wouldn't, which for a staffing is the shortest for all of
    its groups.

## Other rules
- A name that's listed twice is two machines, and not two visits to one. Each is looked up, so they
  have the same times only if the lookup gives the same.
- A crew of 0 fails for having no crew, even if a machine's cycle is also too long for an Int.
- A negative takt, crew or beat panics even if there are no machines, and before any is looked up.
