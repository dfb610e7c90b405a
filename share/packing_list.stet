// What one camper has to bring, leave behind and take home.
import time { Date }
import ./gear { Gear }
import ./plan { Pledge }

pub data PackingList { bring: List<Pledge>, leave_behind: List<Pledge>, take_home: List<Pledge> }

pub fn PackingList.new(pledges: [Pledge], camper_id: Str) -> PackingList {
  claim every it in pledges { result.bring.has(it) == (it.gear.owner.id == camper_id) }
  claim every it in pledges {
    result.take_home.has(it) == (it.gear.carrier().id == camper_id)
  }

  // The last keeper that an item gets to takes it home, or else its owner does. Each earlier person
  // in its line hands it over.
  claim every it in pledges {
    every last in 0..=it.gear.keepers.size {
      if it.gear.ends_at(last) {
        is_last = it.gear.in_line(last).id == camper_id
        is_earlier = any place in 0..last { it.gear.in_line(place).id == camper_id }
        result.take_home.has(it) == is_last
          and result.leave_behind.has(it) == (is_earlier and not is_last)
      }
    }
  }

  // Nobody is told to pack or hand over what wasn't pledged.
  claim every it in result.bring { pledges.has(it) }
  claim every it in result.take_home { pledges.has(it) }
  claim every it in result.leave_behind { pledges.has(it) }

  // Nothing that someone brings is forgotten when they go.
  claim every it in result.bring { result.take_home.has(it) != result.leave_behind.has(it) }

  PackingList {
    bring: pledges.filter(it => it.gear.owner.id == camper_id),
    leave_behind: pledges.filter(it => is_handed_over_by(it.gear, camper_id)),
    take_home: pledges.filter(it => it.gear.carrier().id == camper_id),
  }
}

fn is_handed_over_by(gear: Gear, camper_id: Str) -> Bool {
  gear.place_of(camper_id) is some(place)
    and place < gear.last_place()
    and gear.carrier().id != camper_id
}

// Nobody is told to drive off with something that the chart still counts.
pub proof fn agrees_with_chart(pledge: Pledge, night: Date) {
  claim if pledge.gear.carrier().stay.leaves <= night { pledge.gear.holder_on(night) is none }
}

// Nothing is left at the camp: whoever has an item on its last night there leaves the next day,
// with it on their list.
pub proof fn last_holder_takes_it_home(pledges: [Pledge], pledge: Pledge, night: Date, next: Date) {
  require pledges.has(pledge) and next.day_number() == night.day_number() + 1
  claim if pledge.gear.holder_on(night) is some(holder) and pledge.gear.holder_on(next) is none {
    holder.stay.leaves == next and PackingList(pledges, holder.id).take_home.has(pledge)
  }
}
