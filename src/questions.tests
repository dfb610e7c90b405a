// The questions before removing a camper, and before taking back a pledge.
import test_tabs { css }
import server/scenarios { wait }
import ./account { joined }
import ./group { kept_by_cy }
import ./invitations
import ./main { play }
import ./screens {
  ask_to_remove, open_removal, open_taking_back, press_and_reconnect, question, who_lists_it,
}

fn usual_words(name: Str) -> Text {
  "{name}'s pledges go too. The invitation link is replaced, so that they can't rejoin."
}

test "each question names the handovers that it would end, and no others"
    with scenarios, test_tabs {
  set_time_limit(2m)
  play(() => {
    (group, stove) = kept_by_cy()
    group.hand_over(group.cy, stove, group.di)
    group.offer(group.ann, stove)
    _ = group.pledge(group.bo, group.add_need("Axe"))

    all_three = "The handovers of Bo's Stove to Cy, Di, and Ann will be off."
    expect question(open_taking_back(group, "Bo's Stove")) == all_three
    expect question(open_taking_back(group, "Bo's Axe")) == ""
    for (name, ending) in [
      ("Bo", all_three),
      ("Cy", all_three),
      ("Di", "The handovers of Bo's Stove to Di and Ann will be off."),
    ] {
      expect question(open_removal(group, name)) == "{usual_words(name)} {ending}"
    }
  })
}

test "nobody is removed over a handover that was agreed during a stall" with scenarios, test_tabs {
  set_time_limit(2m)
  play(() => {
    (group, stove) = kept_by_cy()
    ann = open_removal(group, "Cy")
    ann.set_network(:offline)
    group.hand_over(group.cy, stove, group.di)
    press_and_reconnect(ann, "Remove them")
    expect group.keepers(stove) == "Cy Di"
    expect joined("Ed").send(Server.invitations.preview(group.trip, group.code)).organizer == "Ann"

    ask_to_remove(ann, "Cy")
    expect question(ann).ends_with("The handovers of Bo's Stove to Cy and Di will be off.")
    ann.click("Remove them")
    expect who_lists_it(group, ".take-home") == "Bo"
  })
}

test "a removal's question names ten items and counts the rest, but any of them can stop it"
    with scenarios, test_tabs {
  set_time_limit(2m)
  play(() => {
    (group, _) = kept_by_cy()
    tent = group.add_need("Tent")
    tents = List.filled_by(11, _ => group.pledge(group.bo, tent))
    group.bo.send(group.asking_all(tents, group.cy))

    ann = open_removal(group, "Cy")
    expect question(ann)
      .ends_with("The handover of Bo's Tent #9 to Cy will be off. So will those of 2 more items.")
    group.hand_over(group.cy, group.pledge(group.cy, tent), group.di)
    wait(5s)
    ann.click("Remove them")
    expect group.plan(group.ann).campers.size == 4
    expect ann.has_text(css("body"), "so Cy wasn't removed.")
  })
}

test "a change to a handover that would stay doesn't stop a removal" with scenarios, test_tabs {
  set_time_limit(2m)
  play(() => {
    (group, stove) = kept_by_cy()
    ann = open_removal(group, "Di")
    expect question(ann) == usual_words("Di")
    group.call_off(group.cy, stove)
    wait(5s)
    ann.click("Remove them")
    expect group.plan(group.ann).campers.map(it => it.name) == ["Bo", "Cy", "Ann"]
  })
}

test "an owner who can't take back a pledge isn't told that its handover will be off"
    with scenarios, test_tabs {
  play(() => {
    (early, _) = kept_by_cy()
    group = early.on_july(4, 12h)
    expect question(open_taking_back(group, "Bo's Stove"))
      == "Cy has Bo's Stove. It has to be returned, and its handover called off, before you can take back your pledge."
  })
}
