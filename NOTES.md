# Notes

## Open question
Is a failure the right answer to a beat that's too short? The ticket only rules out a negative beat.
But its sums give a negative wait for a beat that's shorter than some machine's unload + load + run,
and a negative idle time for one that's shorter than a tender's work and walking. A lathe's plan at
599 would have a wait of -1. Rules 1 and 2 forbid that, so for now those beats fail, by rule 16.

## Rules that always hold
Of a plan, and of each group in a staffing, whether or not it has been given a beat:

1. No machine's wait is negative: the tender never reaches a machine that's still running.
2. A tender who really walks the round, out to the group's last machine and back to its first, keeps
   to the cycle, and is free for exactly the idle time. It returns by the shorter of two ways: back
   over its steps, or onward round the whole route. The tender of a single machine doesn't walk.
3. The answer is exact, for the times that the lookup gave. Nothing is rounded or wraps around, and
   walks that are too long to add up in an Int fail nothing, unless a crew's pace has to hold them.
4. A lookup can read the routing data, but can't change it. The package isn't meant for web pages.
5. A caller can read a finished plan or staffing, but can't alter it or make one up.

Of a plan, as `plan` returns it:

6. The cycle is no longer than it has to be: the group's slowest machine never waits.
7. The group is the largest that the tender keeps up with, by either way back, even if it doesn't
   keep up with a smaller one. Adding the next machine would lengthen the cycle and make every
   machine wait.

Of a staffing, as `staff_to_takt` or `staff_with_crew` returns it:

8. Every machine has exactly one tender. A group is one or more neighbors in the list, and never
   runs past the list's end to its start.
9. A group's cycle is the longer of its longest unload + load + run, and its tender's work and
   walking, so all of its machines may wait. It isn't stretched to the takt or to another group's.
   The pace is the longest of the cycles.
10. To a takt, the pace is within the takt. No fewer tenders could meet it, and no other split among
    as many has a shorter pace.
11. With a crew, no split among the crew has a shorter pace, and no fewer tenders keep that pace.
12. Of staffings that tie on tenders and pace, the answer is the one whose first group is largest,
    then whose second is, and so on.

Of a plan, a staffing or a group's cycle that's given a beat:

13. Each tender has the same machines, and works and walks for just as long as before. Each machine
    is served and runs for just as long as before.
14. Every cycle's time is the beat, and so is a staffing's pace. With no machines there are no
    rounds, so the result is the same as the original.
15. The original stays as it was. Giving the result another beat, longer or shorter, has the same
    answer as giving that beat to the original.
16. A beat fails with `BeatTooShort` just when it would make a wait or an idle time negative. The
    failure gives the shortest beat that wouldn't, which for a staffing is the shortest for all of
    its groups.

## Other rules
- Each entry in the list is a machine of its own, so a name that's listed twice is two machines with
  the same times, and not two visits to one.
- A lookup's failure comes before any other, even if it's for a machine later in the list.
- A crew of 0 fails for having no crew, even if a machine's cycle is also too long for an Int.
- A negative takt or crew is refused even for an empty list, and before any machine is looked up.
- A negative beat is refused even for a plan or a staffing of no machines.
