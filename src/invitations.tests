import calls { Seen }
import test_tabs { css, open_tab }
import server/scenarios { anonymous }
import ../share/stay { days }
import ./account { join_by_form, joined }
import ./group { lake_group, lake_trip, with_stove }
import ./main { play, race, refusal }
import ./trips
import ./plans

const dead_link = "That invitation doesn't work. Ask the organizer for a new link."

test "only the organizer sees or renews the link, and an old one stops working" with scenarios {
  play(() => {
    lake = lake_group()
    expect refusal(lake.bo, Server.invitations.code(lake.trip)) == "Only the organizer can do that."
    expect refusal(lake.bo, Server.invitations.renew(lake.trip))
      == "Only the organizer can do that."
    expect refusal(lake.di, Server.invitations.preview(lake.trip, "")) == dead_link

    preview_it = Server.invitations.preview(lake.trip, lake.code)
    expect anonymous().send(preview_it) fails e and e.kind is :signed_out
    expect lake.di.send(preview_it).organizer == "Ann"

    lake.ann.send(Server.invitations.renew(lake.trip))
    expect refusal(lake.di, preview_it) == dead_link
    expect lake.add_camper(lake.di, days(2, 6)) fails e and e.message == dead_link
  })
}

test "a camper joins once, with dates that are inside the trip's" with scenarios {
  play(() => {
    lake = lake_group()
    for stay in [days(1, 4), days(4, 7)] {
      expect lake.add_camper(lake.di, stay) fails e
        and e.message == "Choose dates from July 2 to July 6."
    }

    expect lake.add_camper(lake.di, days(4, 4)) fails e
      and e.message == "Leave at least a day after you arrive."
    expect lake.add_camper(lake.bo, days(2, 6)) fails e
      and e.message == "You're already on this trip."
    expect lake.plan(lake.cy).campers.map(it => it.name) == ["Bo", "Ann", "Cy"]
  })
}

test "a newcomer follows the copied link, creates an account and joins" with scenarios, test_tabs {
  play(() => {
    lake = lake_group()
    (anns_tab, path) = (lake.open(lake.ann, "/campers"), "/join/{lake.trip}/{lake.code}")
    anns_tab.click("Copy link")
    expect anns_tab.copied() is some(link) and link.ends_with(path)

    tab = open_tab(path)
    expect tab.has_text(css(".alert"), "You've been invited on a trip.")
    join_by_form(tab, "Ed")
    expect tab.is_visible("Ann invites you to") and tab.is_visible("Lake week")
    tab.type("I arrive", "2027-07-05")
    expect tab.is_visible("That's 1 night, Mon Jul 5 – Tue Jul 6.")
    tab.click("Join the trip")
    tab.click("Campers")
    expect tab.texts(css("td strong")) == ["Bo", "Ann", "Cy", "Ed"]
    expect not tab.is_visible("Copy link")
  })
}

const name_is_taken = "Someone on this trip already has that name. Choose another."

test "a second Bo joins under another name, which only that trip uses" with scenarios, test_tabs {
  set_time_limit(2m)
  play(() => {
    ((lake, _), other_bo) = (with_stove(), joined("bo-k", shown_as: "Bo"))
    tab = other_bo.open_tab("/join/{lake.trip}/{lake.code}")
    expect tab.value("Your name on this trip") == "Bo"
    tab.click("Join the trip")
    expect tab.is_visible(name_is_taken)
    tab.type("Your name on this trip", "Bo K")
    tab.click("Join the trip")
    expect tab.texts(css(".stay td:first-child")) == ["Bo", "Ann", "Bo K", "Cy +2"]
    tab.click("Campers")
    expect tab.texts(css("td strong")) == ["Bo", "Ann", "Bo K", "Cy"]
    tab.click("Gear")
    tab.click("Pledge Stove")
    tab.click("I'll bring it")
    expect tab.texts(css(".pledge strong")) == ["Bo's Stove", "Bo K's Stove"]

    own_trip = other_bo.send(Server.trips.start(lake_trip(days(9, 13))))
    expect other_bo.send(Server.plans.one(own_trip)).me.name == "Bo"
    expect other_bo.send(Server.account.my_name()) == "Bo"
  })
}

test "a name that's taken or can't be seen leaves a newcomer off the trip" with scenarios {
  play(() => {
    lake = lake_group()
    for name in ["Bo", " bo ", "B\u{ad}O", "ann"] {
      expect lake.add_camper(lake.di, days(2, 6), name: name) fails e and e.message == name_is_taken
    }

    expect lake.add_camper(lake.di, days(2, 6), name: "\u{ad}") fails e
      and e.message == "Enter a name that people can see."
    expect lake.plan(lake.di) fails e and e.kind is :not_found

    lake.bo.send(Server.campers.leave(lake.trip))
    lake.add_camper(lake.di, days(2, 6), name: "Bo")
    expect lake.add_camper(lake.bo, days(2, 4)) fails e and e.message == name_is_taken
    lake.add_camper(lake.bo, days(2, 4), name: "Di")
  })
}

test "a chosen name outlasts new dates, and is on its organizer's invitation" with scenarios {
  play(() => {
    lake = lake_group()
    lake.add_camper(lake.di, days(2, 6), name: "Skipper")
    lake.change_stay(lake.di, days(3, 6))
    lake.ann.send(Server.campers.make_organizer(lake.trip, Seen.of(lake.plan(lake.di).me)))
    expect joined("Ed").send(Server.invitations.preview(lake.trip, lake.code)).organizer
      == "Skipper"
  })
}

test "of two people who join under one name at once, just one gets it" with scenarios {
  play(() => {
    lake = lake_group()
    attendance = Attendance { stay: days(2, 6), party: 1 }
    joining = Server.invitations.accept(lake.trip, lake.code, attendance, "Skipper")
    replies = race([lake.di.new_call(joining), joined("Ed").new_call(joining)])
    expect replies.count(it => it.status() == 200) == 1 and lake.plan(lake.ann).campers.size == 4
    expect replies.count(it => it.contains(name_is_taken)) == 1
  })
}
