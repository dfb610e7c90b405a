import calls { ExportCall }
import test_tabs { css }
import unicode
import server/saved_state
import server/scenarios
import ./group { Group, lake_group, with_stove }
import ./main { play, refusal }
import ./pledges
import ./state { name_need, sample_state }

test "only the organizer lists what's needed" with scenarios, test_tabs {
  play(() => {
    lake = lake_group()
    only_organizer = "Only the organizer can do that."
    expect refusal(lake.bo, Server.needs.add_basics(lake.trip)) == only_organizer
    (stove, kayak) = (lake.add_need("Stove"), NeedDetails { name: "Kayak" })
    expect refusal(lake.bo, Server.needs.add(lake.trip, kayak)) == only_organizer
    expect refusal(lake.bo, Server.needs.update(lake.trip, stove.id, Edit.of(stove.details, kayak)))
      == only_organizer

    tab = lake.open(lake.bo, "/gear")
    expect tab.is_visible("Stove")
      and not tab.is_visible("Add a need")
      and not tab.is_visible("Change Stove")
  })
}

test "nothing is listed twice, however it's spelled" with scenarios {
  play(() => {
    lake = lake_group()
    (_, tent, again) =
      (lake.add_need("Stove"), lake.add_need("Tent"), NeedDetails { name: " STOVE " })
    renaming = Server.needs.update(lake.trip, tent.id, Edit.of(tent.details, again))
    expect refusal(lake.ann, renaming) == "“Stove” is already on the list."
    expect refusal(lake.ann, Server.needs.add(lake.trip, again))
      == "“Stove” is already on the list."
    expect refusal(lake.ann, Server.needs.add_basics(lake.trip))
      == "The list has already been started."
  })
}

test "the organizer begins with the basics, adds a need and edits another"
    with scenarios, test_tabs {
  play(() => {
    lake = lake_group()
    tab = lake.open(lake.ann, "/gear")
    tab.click("Add the basics")
    tab.click("Add a need")
    tab.type("Name", "Chair")
    tab.click("One for every few people")
    tab.type("People who can share one", "0")
    tab.click("Add to the list")
    expect tab.is_visible("Enter a number from 1 to 50.")
    tab.type("People who can share one", "1")
    tab.click("Add to the list")
    expect tab.has_text(css("article", showing: "Chair"), "One each")
      and tab.count(css("article")) == 8

    expect tab.has_text(css("article", showing: "Tent"), "One per 3 people")
    tab.click("Change Tent")
    tab.click("Edit")
    tab.click("One for the whole camp")
    tab.click("Save")
    expect tab.has_text(css("article", showing: "Tent"), "One for the camp")
  })
}

test "removing a need removes its pledges, but none that the organizer hasn't seen"
    with scenarios, test_tabs {
  play(() => {
    lake = lake_group()
    (stove, tent) = (lake.add_need("Stove"), lake.add_need("Tent"))
    removing = Server.needs.remove(lake.trip, Seen.of(Removal { need: stove, item_ids: [] }))
    expect refusal(lake.bo, removing) == "Only the organizer can do that."
    for need in [stove, stove, tent] { _ = lake.pledge(lake.bo, need) }
    expect lake.ann.send(removing) fails e and e.code == "changed_elsewhere"

    tab = lake.open(lake.ann, "/gear")
    tab.click("Change Stove")
    tab.click("Remove")
    expect tab.is_visible("That takes 2 pledged items off people's lists too.")
    tab.click("Remove it")
    expect tab.texts(css(".pledge strong")) == ["Bo's Tent"]
    expect lake.pledge(lake.bo, stove) fails e and e.message == "That's no longer on the list."
  })
}

test "a doubled space doesn't make a new name" with scenarios {
  play(() => {
    lake = lake_group()
    _ = lake.add_need("Water jug")
    expect refusal(lake.ann, Server.needs.add(lake.trip, NeedDetails { name: "Water  jug" }))
      == "“Water jug” is already on the list."
  })
}

table Gap  | text: Str {
  single   | " "
  doubled  | "  "
  tab      | "\t"
  no_break | "\u{a0}"
  braille  | "\u{2800}"
}

table Unseen     | text: Str {
  nothing        | ""
  soft_hyphen    | "\u{ad}"
  zero_width     | "\u{200b}"
  direction_mark | "\u{200e}"
}

data Disguise { is_capital: Bool, gap: Gap, unseen: Unseen }

// Each character takes the next disguise, until they run out.
fn disguised(name: Str, disguises: [Disguise]) -> Text {
  var typed = "", left = disguises.reversed()
  for char in name.chars {
    it = left.pop() else Disguise { is_capital: false, gap: :single, unseen: :nothing }
    letter = if it.is_capital { unicode.upper_char(char) } else { char }
    typed.add(if char == ' ' { it.gap.text } else { "{letter}" })
    typed.add(it.unseen.text)
  }

  typed
}

test "a name is taken just when it reads the same as another" (
  first: List<Disguise>,
  second: List<Disguise>,
) {
  // The last has a Cyrillic letter that looks like an a.
  names = ["water jug", "waterjug", "water jugs", "pâté tin", "pate tin", "p\u{430}te tin"]
  for listed in names {
    need = Need { id: "1", details: NeedDetails { name: disguised(listed, first) } }
    for name in names {
      if name == listed {
        expect check_name_is_free([need], disguised(name, second)) fails _
      } else {
        check_name_is_free([need], disguised(name, second))
      }
    }
  }
}

test "a soft hyphen alone doesn't name a need" with scenarios, test_tabs {
  play(() => {
    lake = lake_group()
    tab = lake.open(lake.ann, "/gear")
    tab.click("Add a need")
    tab.type("Name", "\u{ad}")
    tab.click("Add to the list")
    expect lake.plan(lake.ann).needs.is_empty()
    expect tab.is_visible("Enter a name that people can see.")
  })
}

test "a name is visible just when it has more than spaces and invisible characters" (
  disguises: List<Disguise>,
) {
  expect naming.check_is_fit(disguised("    ", disguises)) fails _
  for name in ["  x  ", "-", "⛺"] { naming.check_is_fit(disguised(name, disguises)) }
}

fn editing_first_need(lake: Group, details: NeedDetails) -> ExportCall<NeedDetails> {
  need = lake.plan(lake.ann).needs[0]
  Server.needs.update(lake.trip, need.id, Edit.of(need.details, details))
}

test "a need can be respelled or edited while it has a pledge, but not renamed" with scenarios {
  play(() => {
    (lake, stove) = with_stove()
    _ = lake.pledge(lake.cy, lake.add_need("Tent"))
    for name in ["Kayak", "Tent", "\u{ad}"] {
      expect refusal(lake.ann, editing_first_need(lake, NeedDetails { name }))
        == "“Stove” has been pledged, so it can't be renamed. Add a new need instead."
    }

    edited = NeedDetails { name: "STOVE", rate: :one_per(4), note: "With fuel" }
    _ = lake.ann.send(editing_first_need(lake, edited))
    expect lake.plan(lake.bo).needs[0].details == edited

    lake.bo.send(Server.pledges.withdraw(lake.trip, lake.seen(stove)))
    _ = lake.ann.send(editing_first_need(lake, NeedDetails { name: "Kayak" }))
    expect refusal(lake.ann, editing_first_need(lake, NeedDetails { name: "\u{ad}" }))
      == "Enter a name that people can see."
    expect lake.plan(lake.bo).needs.map(it => it.details.name) == ["Kayak", "Tent"]
  })
}

test "a pledged need can be edited, though its older name would now be refused" {
  var db = sample_state(), tx = saved_state.fake_tx("ann", Moment.epoch())
  was = NeedDetails { name: each("\u{ad}", "Water  jug") }
  name_need(edit db, "stove", was.name)
  name_need(edit db, "jug", "Water jug")

  (before, edited) = (copy db, NeedDetails { ..was, note: "A big one" })
  expect update(edit db, edit tx, "lake", "stove", Edit.of(was, edited)) == edited
  saved_state.run_rules(before, db, edit tx)
  expect tx.broken_rule is none
}
