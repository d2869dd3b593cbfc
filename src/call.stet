// The calls that the office has made to each household.
import json { Json }
import time { Date }
import ./absence { Absence, is_named, pupils_in }

pub type Outcome = reached | unanswered

// What a call is about is fixed when it's made.
pub data Call { made_on: Date, outcome: Outcome, about: List<Absence> }

pub type CallLog { by_household: Map<Text, List<Call>> = Map() }
pub CallLog is Json

pub fn CallLog.new() -> CallLog { CallLog {} }

// Oldest first.
pub fn CallLog.to(self, household: Str) -> [Call] { @by_household.get(household) else [] }

pub fn CallLog.has_reached(self, household: Str, absence: Absence) -> Bool {
  @to(household).any(call => call.outcome == :reached and call.about.has(absence))
}

// How far the office has got with asking a household about some half days.
pub type Progress = untried | unanswered(calls: Size) | reached

pub fn CallLog.progress(self, household: Str, absences: [Absence]) -> Progress {
  // A call about one half day never makes the office think that another has been dealt with.
  claim (result is :reached) == every absence in absences {
    any call in @to(household) { call.outcome == :reached and call.about.has(absence) }
  }

  if absences.all(absence => @has_reached(household, absence)) { return :reached }
  tries = @to(household)
    .count(call => call.outcome == :unanswered and absences.any(absence => call.about.has(absence)))
  if tries > 0 { :unanswered(tries) } else { :untried }
}

pub fn CallLog.households(self) -> List<Text> { @by_household.keys() }

pub spec fn CallLog.names(self, pupil: Str) -> Bool {
  any _, calls in @by_household {
    any call in calls { is_named(pupil, call.about) }
  }
}

// The ids of all the pupils that a call is about.
pub fn CallLog.pupils(self) -> Set<Text> {
  claim every pupil: Text { result.has(pupil) == @names(pupil) }

  var pupils = Set<Text>()
  for _, calls in @by_household {
    spec before = pupils
    for at, call in calls {
      invariant every pupil: Text {
        pupils.has(pupil)
          == (before.has(pupil) or any done in calls[..at] { is_named(pupil, done.about) })
      }

      pupils.add_all(pupils_in(call.about))
    }
  }

  pupils
}

pub fn CallLog.add(edit self, household: Str, take call: Call) {
  claim @to(household) == (old self).to(household) + [old call]
  claim every other: Text { other == household or @to(other) == (old self).to(other) }

  @by_household.get_or_insert(household, []).push(call)
}

// Removes the household's latest call, if it has one.
pub fn CallLog.take_back(edit self, household: Str) -> Call? {
  claim if result is some(call) {
    @to(household) + [call] == (old self).to(household)
  } else {
    @to(household).is_empty() and (old self).to(household).is_empty()
  }

  claim every other: Text { other == household or @to(other) == (old self).to(other) }

  edit calls = try @by_household.get(household)
  latest = calls.pop()

  // An empty entry would still count among the `households`, which have to stay on the roster.
  if calls.is_empty() { @by_household.swap_remove(household) }
  latest
}
