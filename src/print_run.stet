// Chooses the letters that `print` may put on paper.
import ./counting { concerns, counts, waits }
import ./letter { Letter, LetterId }
import ./mailing
import ./office { Office }
import ./record { Record }
import ./refusal { Refusal }

// What has to be true of any letter that's put on paper for a household.
pub spec fn may_print(record: Record, household: Str, letter: Letter, office: Office) -> Bool {
  family = record.family(household)
  family.draft == letter
    and family.has_had_time(office.today)
    and (letter.stage == 1
      or any mailed in family.mailed { mailed.letter.stage == letter.stage - 1 })
    and every absence in letter.cited {
      counts(absence, record.attendance, office)
        and not waits(absence, record.attendance, office)
        and concerns(absence, household, office)
    }
}

// The drafts with these ids, or all of them if there are no ids.
pub fn drafts_to_print(
  record: Record,
  office: Office,
  ids: [LetterId],
) -> List<(LetterId, Letter)> {
  proved require record.fits(office)

  claim if succeeds {
    every (id, letter) in result {
      may_print(record, id.household, letter, office)
        and id.number == letter.number
        and (ids.is_empty() or ids.has(id))
    }
  }

  // No draft that was asked for is quietly left out.
  claim if succeeds {
    every household, family in record.families {
      if family.draft is some(draft) and (ids.is_empty() or ids.has(draft.id(household))) {
        result.has((draft.id(household), draft))
      }
    }
  }

  for id in ids {
    if record.letter(id) != record.families[id.household].draft {
      fail Refusal("letter {id} has already been mailed")
    }
  }

  // The roster, the settings or the date may have changed since the letters were last reviewed.
  var reviewed = copy record
  reviewed.review_letters(office)

  var drafts = List<(LetterId, Letter)>()
  for household, family in record.families {
    draft = family.draft else continue
    id = draft.id(household)
    if not ids.is_empty() and not ids.has(id) { continue }
    if not family.have_periods_ended(office.today) { fail mailing.refusal(id, :too_soon, office) }
    if reviewed.families[household].draft != draft {
      fail Refusal("letter {id} is out of date. Run the morning command first")
    }

    drafts.push((id, draft))
  }

  drafts
}
