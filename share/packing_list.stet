// What one camper has to bring, leave behind and take home.
import time { Date }
import ./plan { Pledge }

pub data PackingList { bring: List<Pledge>, leave_behind: List<Pledge>, take_home: List<Pledge> }

pub fn PackingList.new(pledges: [Pledge], camper_id: Str) -> PackingList {
  claim every it in pledges { result.bring.has(it) == (it.gear.owner.id == camper_id) }
  claim every it in pledges {
    result.take_home.has(it) == (it.gear.carrier().id == camper_id)
  }

  // An agreed keeper who is there to take an item over takes it home. Otherwise its owner does.
  claim every it in pledges {
    owner = it.gear.owner
    if it.gear.handover is :agreed(keeper)
        and keeper.stay.arrives <= owner.stay.leaves < keeper.stay.leaves {
      result.take_home.has(it) == (camper_id == keeper.id)
    } else {
      result.take_home.has(it) == (camper_id == owner.id)
    }
  }

  // Nobody is told to pack what wasn't pledged, or to hand over what they didn't bring.
  claim every it in result.bring { pledges.has(it) }
  claim every it in result.take_home { pledges.has(it) }
  claim every it in result.leave_behind { result.bring.has(it) }

  // Nothing that someone brings is forgotten when they go.
  claim every it in result.bring { result.take_home.has(it) != result.leave_behind.has(it) }

  own = pledges.filter(it => it.gear.owner.id == camper_id)
  PackingList {
    bring: own,
    leave_behind: own.filter(it => it.gear.carrier().id != camper_id),
    take_home: pledges.filter(it => it.gear.carrier().id == camper_id),
  }
}

// Nobody is told to drive off with something that the chart still counts.
pub proof fn agrees_with_chart(pledge: Pledge, night: Date) {
  claim if pledge.gear.carrier().stay.leaves <= night { pledge.gear.holder_on(night) is none }
}

// Nothing is left at the camp: whoever has an item on its last night there leaves the next day,
// with it on their list.
pub proof fn last_holder_takes_it_home(pledges: [Pledge], pledge: Pledge, night: Date, next: Date) {
  require pledges.has(pledge) and next.day_number() == night.day_number() + 1
  claim if pledge.gear.holder_on(night) is some(holder) and pledge.gear.holder_on(next) is none {
    holder.stay.leaves == next and PackingList(pledges, holder.id).take_home.has(pledge)
  }
}
