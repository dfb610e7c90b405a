// The questions before removing a camper, and before taking back a pledge.
import test_tabs { BrowserTab }
import server/scenarios { wait }
import ./account { joined }
import ./group { Group }
import ./invitations
import ./main { play }
import ./passing_on { LongTrip, kept_by_cy, question, who_lists_it }

pub fn open_removal(group: Group, name: Str, browser: Str = "") -> BrowserTab {
  tab = group.ann.open_tab("/trips/{group.trip}/campers", browser: browser)
  ask_to_remove(tab, name)
  tab
}

pub fn ask_to_remove(tab: BrowserTab, name: Str) {
  tab.click("Options for {name}")
  tab.click("Remove from the trip")
}

pub fn open_taking_back(group: Group, item: Str) -> BrowserTab {
  tab = group.open(group.bo, "/mine")
  tab.click("Take back: {item}")
  tab
}

fn usual_words(name: Str) -> Text {
  "{name}'s pledges go too. The invitation link is replaced, so that they can't rejoin."
}

test "each question names the handovers that it would end, and no others"
    with scenarios, test_tabs {
  set_time_limit(2m)
  play(() => {
    LongTrip { group, di, stove } = kept_by_cy()
    group.hand_over(group.cy, stove, di)
    group.offer(group.ann, stove)
    _ = group.pledge(group.bo, group.add_need("Axe"))

    all_three = "The handovers of Bo's Stove to Cy, Di and Ann will be off."
    expect question(open_taking_back(group, "Bo's Stove")) == all_three
    expect question(open_taking_back(group, "Bo's Axe")) == ""
    for (name, ending) in [
      ("Bo", all_three),
      ("Cy", all_three),
      ("Di", "The handovers of Bo's Stove to Di and Ann will be off."),
    ] {
      expect question(open_removal(group, name)) == "{usual_words(name)} {ending}"
    }
  })
}

test "nobody is removed over a handover that was agreed during a stall" with scenarios, test_tabs {
  set_time_limit(2m)
  play(() => {
    LongTrip { group, di, stove } = kept_by_cy()
    ann = open_removal(group, "Cy")
    ann.set_network(:offline)
    group.hand_over(group.cy, stove, di)
    ann.click("Remove them")
    ann.set_network(:ok)
    wait(10s)
    expect group.keepers(stove) == "Cy Di"
    expect joined("Ed").send(Server.invitations.preview(group.trip, group.code)).organizer == "Ann"

    ask_to_remove(ann, "Cy")
    expect question(ann).ends_with("The handovers of Bo's Stove to Cy and Di will be off.")
    ann.click("Remove them")
    expect who_lists_it(group, ".take-home") == "Bo"
  })
}
