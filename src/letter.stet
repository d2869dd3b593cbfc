// A letter, and the absences that call for one.
import ./calendar { HalfDay }
import ./school { Count, Notice }

// A half day that counts toward a letter.
pub data Absence { pupil: Text, half_day: HalfDay }

// A letter doesn't change once it's drafted, so its number always means the same piece of paper.
pub data Letter {
  number: Count,   // among the household's letters
  stage: Count,    // 1 is the mildest
  notice: Notice,  // as the school's settings had it at the time
  cited: List<Absence>,
}

// The absences of those children who have at least `threshold` of them.
pub fn reaching(absences: [Absence], threshold: Int) -> List<Absence> {
  absences.filter(absence => absences.count(other => other.pupil == absence.pupil) >= threshold)
}
