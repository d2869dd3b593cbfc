// What letters, calls and the lists of homes to call are about.
import ./calendar { HalfDay }

// A half day on which a child was marked absent. It needn't count toward a letter: it may still be
// waiting, or have been excused or corrected since.
pub data Absence { pupil: Text, half_day: HalfDay }

pub spec fn is_named(pupil: Str, absences: [Absence]) -> Bool {
  any absence in absences { absence.pupil == pupil }
}

pub fn pupils_in(absences: [Absence]) -> Set<Text> {
  claim every pupil: Text { result.has(pupil) == is_named(pupil, absences) }

  Set.of(absences.map(absence => absence.pupil))
}
