import calls { Seen }
import test_tabs { css, open_tab }
import server/scenarios { anonymous }
import ../share/stay { days }
import ./account { join_by_form }
import ./group { lake_group }
import ./main { play, refusal }

const dead_link = "That invitation doesn't work. Ask the organizer for a new link."

test "only the organizer sees or renews the link, and an old one stops working" with scenarios {
  play(() => {
    lake = lake_group()
    expect refusal(lake.bo, Server.invitations.code(lake.trip)) == "Only the organizer can do that."
    expect refusal(lake.bo, Server.invitations.renew(lake.trip))
      == "Only the organizer can do that."
    expect refusal(lake.di, Server.invitations.preview(lake.trip, "")) == dead_link

    preview_it = Server.invitations.preview(lake.trip, lake.code)
    expect anonymous().send(preview_it) fails e and e.kind is :signed_out
    expect lake.di.send(preview_it).organizer == "Ann"

    lake.ann.send(Server.invitations.renew(lake.trip))
    expect refusal(lake.di, preview_it) == dead_link
    expect lake.add_camper(lake.di, days(2, 6)) fails e and e.message == dead_link
  })
}

test "a camper joins once, with dates that are inside the trip's" with scenarios {
  play(() => {
    lake = lake_group()
    for stay in [days(1, 4), days(4, 7)] {
      expect lake.add_camper(lake.di, stay) fails e
        and e.message == "Choose dates from July 2 to July 6."
    }

    expect lake.add_camper(lake.di, days(4, 4)) fails e
      and e.message == "Leave at least a day after you arrive."
    expect lake.add_camper(lake.bo, days(2, 6)) fails e
      and e.message == "You're already on this trip."
    expect lake.plan(lake.cy).campers.map(it => it.name) == ["Bo", "Ann", "Cy"]
  })
}

test "a newcomer follows the copied link, creates an account and joins" with scenarios, test_tabs {
  play(() => {
    lake = lake_group()
    (anns_tab, path) = (lake.open(lake.ann, "/campers"), "/join/{lake.trip}/{lake.code}")
    anns_tab.click("Copy link")
    expect anns_tab.copied() is some(link) and link.ends_with(path)

    tab = open_tab(path)
    expect tab.has_text(css(".alert"), "You've been invited on a trip.")
    join_by_form(tab, "Ed")
    expect tab.is_visible("Ann invites you to") and tab.is_visible("Lake week")
    tab.type("I arrive", "2027-07-05")
    expect tab.is_visible("That's 1 night, Mon Jul 5 – Tue Jul 6.")
    tab.click("Join the trip")
    tab.click("Campers")
    expect tab.texts(css("td strong")) == ["Bo", "Ann", "Cy", "Ed"]
    expect not tab.is_visible("Copy link")
  })
}
