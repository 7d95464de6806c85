// Works out what one treatment shows. Its section of the report and its shifts are both read from
// this.
import ./bees { Treatment }
import ./ends { Balance }
import ./origin { Origin }
import ./room { Turning }
import ./significance { Alpha }
import ./summary { Summary }
import ./von_mises { Model }

pub type Findings {
  pub readonly treatment: read Treatment,
  pub readonly alpha: Alpha,
  pub readonly summary: Summary,
  pub readonly balance: Balance?,
  pub readonly turning: Turning?,
  pub readonly room_pull: F64?,  // its p, if the bees are found to favor part of the room
}
  // Nothing here has a direction unless a model is significant, and only a line has ends.
  claim (@summary.preference is not none) == @summary.is_significant(@alpha)
  claim if @summary.preference is none { @turning is none }
  claim (@balance is not none) == (@summary.preference?.model == Model.two_ended)

pub fn Findings.new(treatment: Treatment, alpha: Alpha, origin: Origin) -> Findings {
  claim result.treatment == treatment and result.alpha == alpha
  claim identical(result.summary, summary.summarize(treatment.bees, alpha))

  // It's the treatment's own bees that are counted, at the ends of their own line.
  claim if result.balance is some(counted) {
    result.summary.preference is some(line)
      and identical(counted, ends.balance(treatment.bees, line.mean, alpha))
  }

  // It's the treatment's own preference that's checked against the room, in its own model.
  claim if origin == :pattern and result.summary.preference is some(given) {
    result.turning is some(checked)
      and identical(checked, room.turning(treatment.bees, given.model, alpha))
  }

  claim if origin == :pattern {
    identical(result.room_pull, room.significant_pull(treatment.bees, alpha))
  }

  // From the room, there's no pattern to tell it from.
  claim if origin == :room { result.turning is none and result.room_pull is none }

  found = summary.summarize(treatment.bees, alpha)
  var balance: Balance? = none, turning: Turning? = none
  if found.preference is some(preference) {
    // A few stray bees are enough to make a line, so it matters how evenly its ends are used.
    if preference.model == :two_ended {
      balance = ends.balance(treatment.bees, preference.mean, alpha)
    }

    if origin == :pattern {
      turning = room.turning(treatment.bees, preference.model, alpha)
    }
  }

  room_pull = if origin == :pattern { room.significant_pull(treatment.bees, alpha) } else { none }
  Findings { treatment, alpha, summary: found, balance, turning, room_pull }
}
