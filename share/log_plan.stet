// Decides what becomes of each minute of a log, given the sails that were set.
import json { Json }
import ./log_file { Log }
import ./measurement { Measurement }
import ./minutes { Figures, Minute }
import ./rule_messages

// Says which sails were set from a minute on. `sails_id` is none for "Not sailing".
pub data Step { from: Minute, sails_id: Text? }

pub Step is Json

// These may be in any order.
pub type Steps = List<Step>
  where Set.of(it.map(step => step.from)).size == it.size,
    "Two steps can't start at the same minute."

pub const same_start_message = rule_messages.broken_by<Steps>(`[{"from": 0}, {"from": 0}]`)

pub type Outcome = no_rows | not_sailing | already_in | unsteady | reading(Measurement)

// `is_in` says whether the minute already has a reading from any log.
pub fn outcome(log: Log, steps: Steps, minute: Minute, is_in: Bool) -> Outcome {
  claim (result is :reading(_))
    == (log.summaries[minute] is :steady(_) and sails_at(steps, minute) is not none and not is_in)
  claim if result is :reading(made) {
    log.summaries[minute] == :steady(figures_in(made))
      and sails_at(steps, minute) == made.sails_id
      and made.is_apparent == log.is_apparent
  }

  summary = log.summaries[minute]
  if summary is :no_rows { return :no_rows }
  sails_id = sails_at(steps, minute) else return :not_sailing
  if is_in { return :already_in }
  :steady(figures) = summary else return :unsteady
  Figures { speed, wind, angle, side } = figures
  :reading(Measurement { sails_id, wind, angle, side, speed, is_apparent: log.is_apparent })
}

pub spec fn figures_in(made: Measurement) -> Figures {
  Figures { speed: made.speed, wind: made.wind, angle: made.angle, side: made.side }
}

// Returns none if the boat wasn't sailing then.
pub fn sails_at(steps: [Step], minute: Minute) -> Text? {
  claim if steps.all(it => it.from > minute) {
    result is none
  } else {
    any step in steps {
      step.from <= minute
        and not steps.any(it => step.from < it.from <= minute)
        and result == step.sails_id
    }
  }

  begun = steps.filter(it => it.from <= minute)
  (try begun.max_by(it => it.from)).sails_id
}
