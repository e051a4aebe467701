// Stet proves the package starting from a file of this name. Users can't import it.
//
// guarantees/ has the claims that are made from outside the package, by calling it as a user would.
// Read those to see what's promised. proofs/ has only lemmas, which help the prover and promise
// nothing, and the searches that it has saved.
import ./tending { BeatTooShort, Cycle, Staffing, Tenths, Times }

part guarantees/timetable, guarantees/plans, guarantees/staffings, guarantees/beats
part guarantees/lookups, proofs/timetable_lemmas
