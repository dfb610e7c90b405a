// Someone decides on a screen that shows one line for Bo's stove, while their connection is down.
// By the time that the call arrives, it may have another.
import test_tabs { BrowserTab }
import server/scenarios { wait }
import ../share/gear { Gear }
import ../share/stay { days }
import ./group { Group, signed_in, staggered_group }
import ./main { play }
import ./screens { ask_to_remove, press_and_reconnect, question, warnings }

// In the order that they leave.
table Who | called: Str {
  bo      | "Bo"
  cy      | "Cy"
  di      | "Di"
  ann     | "Ann"
}

type Answer = agreed | asked | offered

// Who follows Bo, and how far the last handover has got.
data Line { has_cy: Bool, has_di: Bool, has_ann: Bool, last: Answer }

// Everyone is there on July 4, so anyone can follow anyone who leaves earlier.
fn with_line(line: Line) -> (Group, Text) {
  group = staggered_group()
  group.change_stay(group.di, days(4, 8))
  group.change_stay(group.ann, days(4, 9))
  stove = group.pledge(group.bo, group.add_need("Stove"))
  arrange(group, stove, line)
  (group, stove)
}

fn arrange(group: Group, stove: Str, line: Line) {
  if group.seen(stove).value.handover_count() > 0 { group.call_off(group.bo, stove) }
  people = [(Who.bo, true), (Who.cy, line.has_cy), (Who.di, line.has_di), (Who.ann, line.has_ann)]
    .filter(it => it.1)
    .map(it => signed_in(it.0.called))
  for at in 1..people.size {
    match if at == people.size - 1 { line.last } else { Answer.agreed } {
      :agreed => group.hand_over(people[at - 1], stove, people[at])
      :asked => group.ask(people[at - 1], stove, people[at])
      :offered => group.offer(people[at], stove)
    }
  }
}

// Each person who has been lined up for an item, and whether they've said yes.
fn lined_up(gear: Gear) -> List<(Text, Bool)> {
  gear.keepers.map(it => (it.name, true)) + match gear.next_handover {
    :offered(keeper) => [(keeper.name, true)]
    :asked(keeper) => [(keeper.name, false)]
    else => []
  }
}

// Those whose handover has ended, or become a request.
fn let_down(before: Gear, after: Gear?) -> List<Text> {
  left = after.map(it => lined_up(it)) else []
  lined_up(before).filter(it => not left.has(it)).map(it => it.0)
}

table NewDate       | who: Who | field: Str | day: Int {
  bo_leaves_earlier | :bo      | "I leave"  | 3
  bo_leaves_later   | :bo      | "I leave"  | 6
  cy_leaves_earlier | :cy      | "I leave"  | 5
  cy_arrives_later  | :cy      | "I arrive" | 5
  di_leaves_earlier | :di      | "I leave"  | 6
  ann_arrives_later | :ann     | "I arrive" | 7
}

fn NewDate.enter(self, group: Group, browser: Str) -> BrowserTab {
  tab = signed_in(@who.called).open_tab("/trips/{group.trip}/mine", browser: browser)
  tab.click("Change my dates")
  tab.type(@field, "2027-07-0{@day}")
  tab
}

test "new dates are saved just when their warning is still right, and do no more than it says" (
  shown: Line,
  real: Line,
  change: NewDate,
) with scenarios, test_tabs {
  set_time_limit(5m)
  play(() => {
    (group, stove) = with_line(shown)
    tab = change.enter(group, "phone")
    warning = warnings(tab)
    tab.set_network(:offline)
    arrange(group, stove, real)
    (before, right_warning) = (group.plan(group.ann), warnings(change.enter(group, "laptop")))

    press_and_reconnect(tab, "Save")
    if warning != right_warning {
      expect group.plan(group.ann) == before and warnings(tab) == right_warning
      tab.click("Save")
    }

    expect group.plan(group.ann).campers != before.campers

    // The form needn't say whom an item's only handover is to.
    was = before.pledges[0].gear
    names = let_down(was, group.seen(stove).value)
    words = right_warning.join(" ")
    expect words.contains("Stove") == not names.is_empty()
    if lined_up(was).size > 1 {
      for (name, _) in lined_up(was) { expect words.contains(name) == names.has(name) }
    }
  })
}

type Decision = remove_bo | remove_cy | remove_di | take_back

// Draws the question, and returns the button that goes ahead.
fn Decision.ask(self, tab: BrowserTab) -> Text {
  match self {
    :remove_bo => ask_to_remove(tab, "Bo")
    :remove_cy => ask_to_remove(tab, "Cy")
    :remove_di => ask_to_remove(tab, "Di")
    :take_back => tab.click("Take back: Bo's Stove")
  }

  if self is :take_back { "Take it back" } else { "Remove them" }
}

fn named_keepers(tab: BrowserTab) -> List<Text> {
  words = question(tab)
  keepers = words.cut_text("Bo's Stove to ").1 else ""
  Who.all.map(it => Text(it.called)).filter(it => keepers.contains(it))
}

test "a removal or a taking back ends just the handovers that its question named" (
  shown: Line,
  real: Line,
  decision: Decision,
  is_stalled: Bool,
) with scenarios, test_tabs {
  set_time_limit(5m)
  play(() => {
    (group, stove) = with_line(shown)
    tab = if decision is :take_back {
      group.open(group.bo, "/gear")
    } else {
      group.open(group.ann, "/campers")
    }

    button = decision.ask(tab)
    var named = named_keepers(tab)
    drawn_from = group.seen(stove).value
    if is_stalled { tab.set_network(:offline) }
    arrange(group, stove, real)
    wait(5s)
    before = group.plan(group.ann)
    was = before.pledges[0].gear

    press_and_reconnect(tab, button)
    if group.plan(group.ann) == before {
      expect was != drawn_from or (decision is :take_back and not is_stalled)
      _ = decision.ask(tab)
      named = named_keepers(tab)
      tab.click(button)
    }

    after = group.plan(group.ann)
    expect after != before
    expect named == let_down(was, after.pledges.first()?.gear)
  })
}
