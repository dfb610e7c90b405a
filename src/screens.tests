// How scenes read a trip's screens, and open their forms and questions.
import test_tabs { BrowserTab, css }
import server/scenarios { TestClient, wait }
import ./group { Group, signed_in }

pub fn squares(tab: BrowserTab, need: Str, kind: Str = ".square") -> List<Text> {
  tab.texts(css("button{kind}[aria-label^={need}]"))
}

// For a need of one for the camp, how many the chart has on each night, as in "1111000".
pub fn at_camp(group: Group, need: Str) -> Text {
  squares(group.open(group.ann), need).join("").replace(" of 1", "")
}

// The buttons about handovers.
pub fn buttons(tab: BrowserTab) -> List<Text> { tab.texts(css(".pledge button:not(.icon)")) }

pub fn to_take_home(tab: BrowserTab) -> List<Text> { tab.texts(css(".take-home strong")) }

// On a trip with one item, whose screens have it in this list.
pub fn who_lists_it(group: Group, list: Str) -> Text {
  group.plan(group.ann).campers
    .map(it => it.name)
    .filter(name => group.open(signed_in(name), "/mine").count(css("{list} strong")) > 0)
    .join(" ")
}

// Opens this camper's dates form, and changes one of its dates to a day from July 1 to 9.
pub fn enter_date(group: Group, camper: TestClient, field: Str, day: Int) -> BrowserTab {
  tab = group.open(camper, "/mine")
  tab.click("Change my dates")
  tab.type(field, "2027-07-0{day}")
  tab
}

// What the open form warns of.
pub fn warnings(tab: BrowserTab) -> List<Text> { tab.texts(css("dialog .alert")) }

// The words under the open question's title.
pub fn question(tab: BrowserTab) -> Text { tab.texts(css("dialog[open] p")).join(" ") }

pub fn open_drop_out(group: Group, camper: TestClient) -> BrowserTab {
  tab = group.open(camper, "/campers")
  tab.click("Drop out of this trip")
  tab
}

pub fn open_removal(group: Group, name: Str) -> BrowserTab {
  tab = group.open(group.ann, "/campers")
  ask_to_remove(tab, name)
  tab
}

pub fn ask_to_remove(tab: BrowserTab, name: Str) {
  tab.click("Options for {name}")
  tab.click("Remove from the trip")
}

// `item` is one of Bo's.
pub fn open_taking_back(group: Group, item: Str) -> BrowserTab {
  tab = group.open(group.bo, "/mine")
  tab.click("Take back: {item}")
  tab
}

// Presses a button on a screen that's offline, and then brings the connection back.
pub fn press_and_reconnect(tab: BrowserTab, button: Str) {
  tab.click(button)
  tab.set_network(:ok)
  wait(10s)
}
