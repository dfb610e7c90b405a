// Generated lines for Bo's stove. A scene can draw a screen with one of them, and then arrange
// another while that screen's connection is down.
import server/scenarios
import ../share/gear { Gear }
import ../share/stay { days }
import ./group { Group, signed_in, staggered_group }

// In the order that they leave.
pub table Who | called: Str {
  bo          | "Bo"
  cy          | "Cy"
  di          | "Di"
  ann         | "Ann"
}

pub type Answer = agreed | asked | offered

// Who follows Bo, and how far the last handover has got.
pub data Line { has_cy: Bool, has_di: Bool, has_ann: Bool, last: Answer }

// Everyone is there on July 4, so anyone can follow anyone who leaves earlier.
pub fn with_line(line: Line) -> (Group, Text) {
  group = staggered_group()
  group.change_stay(group.di, days(4, 8))
  group.change_stay(group.ann, days(4, 9))
  stove = group.pledge(group.bo, group.add_need("Stove"))
  arrange(group, stove, line)
  (group, stove)
}

pub fn arrange(group: Group, stove: Str, line: Line) {
  if group.seen(stove).value.handover_count() > 0 { group.call_off(group.bo, stove) }
  people = [(Who.bo, true), (Who.cy, line.has_cy), (Who.di, line.has_di), (Who.ann, line.has_ann)]
    .filter(it => it.1)
    .map(it => signed_in(it.0.called))
  for at in 1..people.size {
    match if at == people.size - 1 { line.last } else { Answer.agreed } {
      :agreed => group.hand_over(people[at - 1], stove, people[at])
      :asked => group.ask(people[at - 1], stove, people[at])
      :offered => group.offer(people[at], stove)
    }
  }
}

// Each person who has been lined up for an item, and whether they've said yes.
pub fn lined_up(gear: Gear) -> List<(Text, Bool)> {
  gear.keepers.map(it => (it.name, true)) + match gear.next_handover {
    :offered(keeper) => [(keeper.name, true)]
    :asked(keeper) => [(keeper.name, false)]
    else => []
  }
}

// Those whose handover has ended, or become a request.
pub fn let_down(before: Gear, after: Gear?) -> List<Text> {
  left = after.map(it => lined_up(it)) else []
  lined_up(before).filter(it => not left.has(it)).map(it => it.0)
}
