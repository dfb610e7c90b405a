// The example in README.md, step by step.
import test_tabs { css, open_tab }
import server/scenarios { becomes_true }
import ./account { join_by_form }
import ./main { play }
import ./screens { to_take_home }

test "Ann covers the nights after Bo's stove would have gone home" with scenarios, test_tabs {
  set_time_limit(2m)
  play(() => {
    ann = open_tab("/")
    join_by_form(ann, "Ann")
    ann.click("Start a trip")
    ann.type("Trip name", "Lake weekend")
    ann.type("First day", "2032-07-02")
    ann.type("Last day", "2032-07-06")
    ann.click("Start planning")
    ann.click("Gear")
    ann.click("Add a need")
    ann.type("Name", "Stove")
    ann.click("Add to the list")
    ann.click("Campers")
    ann.click("Copy link")

    ids = ann.copied()?.cut_text("/join/").1 else panic("no link was copied")
    bo = open_tab("/join/{ids}", browser: "private")
    join_by_form(bo, "Bo")
    bo.type("I leave", "2032-07-04")
    bo.click("Join the trip")
    bo.click("Gear")
    bo.click("Pledge Stove")
    bo.click("I'll bring it")
    bo.click("Nights")
    expect bo.is_visible("Stove: none on Sun Jul 4") and bo.is_visible("1 goes home with Bo")
    bo.click(css(".departure"))
    bo.click("Find a keeper: Bo's Stove")
    bo.click("Ann, until Tue Jul 6")
    bo.click("Ask them")
    expect bo.texts(css("dialog dd")) == ["1", "1", "0", "1"]

    ann.click(css("nav a", showing: "My list"))
    expect becomes_true(5s, () => ann.is_visible("Accept: Bo's Stove"))
    ann.click("Accept: Bo's Stove")
    expect to_take_home(ann) == ["Bo's Stove"]
    ann.click("Nights")
    expect ann.is_visible("Every night is covered")
  })
}
