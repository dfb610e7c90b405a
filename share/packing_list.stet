// What one camper has to bring, leave behind and take home.
import time { Date }
import ./plan { Pledge }

pub data PackingList { bring: List<Pledge>, leave_behind: List<Pledge>, take_home: List<Pledge> }

pub fn PackingList.new(pledges: [Pledge], camper_id: Str) -> PackingList {
  claim every it in pledges { result.bring.has(it) == (it.gear.owner.id == camper_id) }
  claim every it in pledges {
    result.take_home.has(it) == (it.gear.carrier().id == camper_id)
  }

  // Nothing that someone brings is forgotten when they go.
  claim every it in result.bring { result.take_home.has(it) != result.leave_behind.has(it) }

  own = pledges.filter(it => it.gear.owner.id == camper_id)
  PackingList {
    bring: own,
    leave_behind: own.filter(it => it.gear.carrier().id != camper_id),
    take_home: pledges.filter(it => it.gear.carrier().id == camper_id),
  }
}

// Nobody is told to drive off with something that the chart still counts.
pub proof fn agrees_with_chart(pledge: Pledge, night: Date) {
  claim if pledge.gear.carrier().stay.leaves <= night { pledge.gear.holder_on(night) is none }
}
