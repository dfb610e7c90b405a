// What the questions before a removal, a taking back or a drop-out say of handovers that haven't
// happened. custody.tests has those that have.
import test_tabs { BrowserTab, css }
import server/scenarios { wait }
import ./account { joined }
import ./any_line { Line, Who, arrange, let_down, with_line }
import ./group { full_line, kept_by_cy, staggered_group }
import ./invitations
import ./main { play }
import ./screens {
  ask_to_remove, open_drop_out, open_removal, open_taking_back, press_and_reconnect, question,
  squares, who_lists_it,
}

fn usual_words(name: Str) -> Text {
  "{name}'s pledges go too. The invitation link is replaced, so that they can't rejoin."
}

test "each question names the handovers that it would end, and no others"
    with scenarios, test_tabs {
  set_time_limit(2m)
  play(() => {
    (group, stove) = kept_by_cy()
    group.hand_over(group.cy, stove, group.di)
    group.offer(group.ann, stove)
    _ = group.pledge(group.bo, group.add_need("Axe"))

    all_three = "The handovers of Bo's Stove to Cy, Di, and Ann will be off."
    expect question(open_taking_back(group, "Bo's Stove")) == all_three
    expect question(open_taking_back(group, "Bo's Axe")) == ""
    for (name, ending) in [
      ("Bo", all_three),
      ("Cy", all_three),
      ("Di", "The handovers of Bo's Stove to Di and Ann will be off."),
    ] {
      expect question(open_removal(group, name)) == "{usual_words(name)} {ending}"
    }
  })
}

test "nobody is removed over a handover that was agreed during a stall" with scenarios, test_tabs {
  set_time_limit(2m)
  play(() => {
    (group, stove) = kept_by_cy()
    ann = open_removal(group, "Cy")
    ann.set_network(:offline)
    group.hand_over(group.cy, stove, group.di)
    press_and_reconnect(ann, "Remove them")
    expect group.keepers(stove) == "Cy Di"
    expect joined("Ed").send(Server.invitations.preview(group.trip, group.code)).organizer == "Ann"

    ask_to_remove(ann, "Cy")
    expect question(ann).ends_with("The handovers of Bo's Stove to Cy and Di will be off.")
    ann.click("Remove them")
    expect who_lists_it(group, ".take-home") == "Bo"
  })
}

test "a removal's question begins to count at the eleventh item" with scenarios, test_tabs {
  set_time_limit(2m)
  play(() => {
    group = staggered_group()
    tent = group.add_need("Tent")
    group.bo.send(group.asking_all(List.filled_by(10, _ => group.pledge(group.bo, tent)), group.cy))
    tenth = "The handover of Bo's Tent #10 to Cy will be off."
    expect question(open_removal(group, "Cy")).ends_with(tenth)

    group.ask(group.bo, group.pledge(group.bo, tent), group.cy)
    expect question(open_removal(group, "Cy")).ends_with("{tenth} So will those of 1 more item.")
  })
}

test "a removal's question names ten items and counts the rest, but any of them can stop it"
    with scenarios, test_tabs {
  set_time_limit(2m)
  play(() => {
    (group, _) = kept_by_cy()
    tent = group.add_need("Tent")
    tents = List.filled_by(11, _ => group.pledge(group.bo, tent))
    group.bo.send(group.asking_all(tents, group.cy))

    ann = open_removal(group, "Cy")
    expect question(ann)
      .ends_with("The handover of Bo's Tent #9 to Cy will be off. So will those of 2 more items.")
    group.hand_over(group.cy, group.pledge(group.cy, tent), group.di)
    wait(5s)
    ann.click("Remove them")
    expect group.plan(group.ann).campers.size == 4
    expect ann.has_text(css("body"), "so Cy wasn't removed.")
  })
}

test "a change to a handover that would stay doesn't stop a removal" with scenarios, test_tabs {
  set_time_limit(2m)
  play(() => {
    (group, stove) = kept_by_cy()
    ann = open_removal(group, "Di")
    expect question(ann) == usual_words("Di")
    group.call_off(group.cy, stove)
    wait(5s)
    ann.click("Remove them")
    expect group.plan(group.ann).campers.map(it => it.name) == ["Bo", "Cy", "Ann"]
  })
}

const usual_drop_out = "Your pledges are taken back. Anything that you were to keep goes home with whoever would have handed it to you, and its later handovers are off."

test "until it reaches Di, Di can drop out, and reads that it goes home with the giver"
    with scenarios, test_tabs {
  set_time_limit(2m)
  play(() => {
    (early, stove) = full_line()
    group = if each(true, false) { early } else { early.on_july(5, 9h + 59m) }
    tab = open_drop_out(group, group.di)
    expect question(tab) == usual_drop_out
    tab.click("Drop out")
    expect group.keepers(stove) == "Cy" and who_lists_it(group, ".take-home") == "Cy"
    expect squares(group.open(group.ann), "Stove")[3..] == ["1 of 1", "–", "–", "0 of 1"]
  })
}

test "a drop-out's question names no keeper, and a new one doesn't stop it"
    with scenarios, test_tabs {
  set_time_limit(2m)
  play(() => {
    (group, stove) = kept_by_cy()
    cy = open_drop_out(group, group.cy)
    group.hand_over(group.cy, stove, group.di)
    wait(5s)
    expect question(cy) == usual_drop_out
    cy.click("Drop out")
    expect cy.is_visible("No trips coming up") and who_lists_it(group, ".take-home") == "Bo"
  })
}

test "the question before removing a need names no keeper, and a new one doesn't stop it"
    with scenarios, test_tabs {
  play(() => {
    (group, stove) = kept_by_cy()
    ann = group.open(group.ann, "/gear")
    ann.click("Change Stove")
    ann.click("Remove")
    group.hand_over(group.cy, stove, group.di)
    wait(5s)
    expect ann.is_visible("Remove “Stove”?")
    expect question(ann) == "That takes 1 pledged item off people's lists too."
    ann.click("Remove it")
    plan = group.plan(group.ann)
    expect plan.needs.is_empty() and plan.pledges.is_empty()
  })
}

type Decision = remove_bo | remove_cy | remove_di | take_back

// Draws the question, and returns the button that goes ahead.
fn Decision.ask(self, tab: BrowserTab) -> Text {
  match self {
    :remove_bo => ask_to_remove(tab, "Bo")
    :remove_cy => ask_to_remove(tab, "Cy")
    :remove_di => ask_to_remove(tab, "Di")
    :take_back => tab.click("Take back: Bo's Stove")
  }

  if self is :take_back { "Take it back" } else { "Remove them" }
}

fn named_keepers(tab: BrowserTab) -> List<Text> {
  words = question(tab)
  keepers = words.cut_text("Bo's Stove to ").1 else ""
  Who.all.map(it => Text(it.called)).filter(it => keepers.contains(it))
}

test "a removal or a taking back ends just the handovers that its question named" (
  shown: Line,
  real: Line,
  decision: Decision,
  is_stalled: Bool,
) with scenarios, test_tabs {
  set_time_limit(5m)
  play(() => {
    (group, stove) = with_line(shown)
    tab = if decision is :take_back {
      group.open(group.bo, "/gear")
    } else {
      group.open(group.ann, "/campers")
    }

    button = decision.ask(tab)
    var named = named_keepers(tab)
    drawn_from = group.seen(stove).value
    if is_stalled { tab.set_network(:offline) }
    arrange(group, stove, real)
    wait(5s)
    before = group.plan(group.ann)
    was = before.pledges[0].gear

    press_and_reconnect(tab, button)
    if group.plan(group.ann) == before {
      expect was != drawn_from or (decision is :take_back and not is_stalled)
      _ = decision.ask(tab)
      named = named_keepers(tab)
      tab.click(button)
    }

    after = group.plan(group.ann)
    expect after != before
    expect named == let_down(was, after.pledges.first()?.gear)
  })
}
