// What a camper's new dates would do to handovers. The dates form warns of it, and a save is
// refused if the server then works out a different warning.
import time { Date }
import ./gear { Gear, Upset }
import ./plan { Pledge }
import ./stay { Stay }

pub type Outcome =
  | lapses
  | is_asked_again
  | is_too_late  // It becomes a request, but the new leaving day has passed.
  | is_refused   // It has happened, so the dates can't be saved.

// The first of an item's handovers that wouldn't stand. All the later ones lapse.
pub data Setback { pledge: Pledge, step: Int, outcome: Outcome }

pub fn from_dates(
  pledges: [Pledge],
  camper_id: Str,
  stay: Stay,
  first_day_left: Date,
) -> List<Setback> {
  pledges.filter_map(it => setback_for(it, camper_id, stay, first_day_left))
}

fn setback_for(pledge: Pledge, camper_id: Str, stay: Stay, first_day_left: Date) -> Setback? {
  (step, upset) = try pledge.gear.first_upset(camper_id, stay)
  Setback {
    pledge,
    step,
    outcome: match upset {
      _ if pledge.gear.has_happened(step) => :is_refused
      :lapses => :lapses
      :is_asked_again => if stay.leaves < first_day_left { :is_too_late } else { :is_asked_again }
    },
  }
}

// If an item's only handover lapses, the form needn't say which.
pub fn Setback.names_keeper(self) -> Bool {
  @outcome is not :lapses or @pledge.gear.handover_count() > 1
}

// All that the form says of a setback. It has no more, or a change that leaves the words the same
// would stop a save.
pub data Warning { item_id: Text, outcome: Outcome, keeper_id: Text?, later_ids: List<Text> }

pub fn Warning.new(setback: Setback) -> Warning {
  (gear, step) = (setback.pledge.gear, setback.step)
  Warning {
    item_id: gear.id,
    outcome: setback.outcome,
    keeper_id: if setback.names_keeper() { gear.receiver(step).id } else { none },
    later_ids: gear.receivers_from(step + 1).map(it => it.id),
  }
}

// What the dates form has to have said, for a save to go through.
pub fn warnings_for(
  pledges: [Pledge],
  camper_id: Str,
  stay: Stay,
  first_day_left: Date,
) -> List<Warning> {
  claim every pledge in pledges {
    if pledge.gear.first_upset(camper_id, stay) is some((step, upset))
        and not pledge.gear.has_happened(step) {
      result.any(it => it.covers(pledge.gear, step, upset))
    }
  }

  pledges.filter_map(it => Warning(try setback_for(it, camper_id, stay, first_day_left)))
}

pub spec fn Warning.covers(self, gear: Gear, first: Int, upset: Upset) -> Bool {
  @item_id == gear.id
    and (if upset is :lapses {
      @outcome is :lapses
    } else {
      @outcome is :is_asked_again | :is_too_late
    })
    and (@keeper_id == gear.receiver(first).id
      or (@keeper_id is none and gear.handover_count() == 1))
    and every step in first + 1..gear.handover_count() { @later_ids.has(gear.receiver(step).id) }
}
