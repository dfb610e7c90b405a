import calls { ExportCall }
import test_tabs { css }
import server/scenarios
import ./group { lake_group, with_stove }
import ./main { play, refusal }

test "only the organizer lists what's needed" with scenarios, test_tabs {
  play(() => {
    lake = lake_group()
    only_organizer = "Only the organizer can do that."
    expect refusal(lake.bo, Server.needs.add_basics(lake.trip)) == only_organizer
    (stove, kayak) = (lake.add_need("Stove"), NeedDetails { name: "Kayak" })
    expect refusal(lake.bo, Server.needs.add(lake.trip, kayak)) == only_organizer
    expect refusal(lake.bo, Server.needs.update(lake.trip, stove.id, Edit.of(stove.details, kayak)))
      == only_organizer

    tab = lake.open(lake.bo, "/gear")
    expect tab.is_visible("Stove")
      and not tab.is_visible("Add a need")
      and not tab.is_visible("Change Stove")
  })
}

test "the basics aren't added to a list that has been started" with scenarios {
  play(() => {
    (lake, _) = with_stove()
    expect refusal(lake.ann, Server.needs.add_basics(lake.trip))
      == "The list has already been started."
  })
}

test "the organizer begins with the basics, adds a need and edits another"
    with scenarios, test_tabs {
  play(() => {
    lake = lake_group()
    tab = lake.open(lake.ann, "/gear")
    tab.click("Add the basics")
    tab.click("Add a need")
    tab.type("Name", "Chair")
    tab.click("One for every few people")
    tab.type("People who can share one", "0")
    tab.click("Add to the list")
    expect tab.is_visible("Enter a number from 1 to 50.")
    tab.type("People who can share one", "1")
    tab.click("Add to the list")
    expect tab.has_text(css("article", showing: "Chair"), "One each")
      and tab.count(css("article")) == 8

    expect tab.has_text(css("article", showing: "Tent"), "One per 3 people")
    tab.click("Change Tent")
    tab.click("Edit")
    tab.click("One for the whole camp")
    tab.click("Save")
    expect tab.has_text(css("article", showing: "Tent"), "One for the camp")
  })
}

test "removing a need removes its pledges, but none that the organizer hasn't seen"
    with scenarios, test_tabs {
  play(() => {
    lake = lake_group()
    (stove, tent) = (lake.add_need("Stove"), lake.add_need("Tent"))
    removing = Server.needs.remove(lake.trip, Seen.of(Removal { need: stove, item_ids: [] }))
    expect refusal(lake.bo, removing) == "Only the organizer can do that."
    for need in [stove, stove, tent] { _ = lake.pledge(lake.bo, need) }
    expect lake.ann.send(removing) fails e and e.code == "changed_elsewhere"

    tab = lake.open(lake.ann, "/gear")
    tab.click("Change Stove")
    tab.click("Remove")
    expect tab.is_visible("That takes 2 pledged items off people's lists too.")
    tab.click("Remove it")
    expect tab.texts(css(".pledge strong")) == ["Bo's Tent"]
    expect lake.pledge(lake.bo, stove) fails e and e.message == "That's no longer on the list."
  })
}
