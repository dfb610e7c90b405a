import server/scenarios { anonymous }
import ../share/stay { days }
import ./account { joined }
import ./group { lake_group }
import ./main { play, refusal }

const dead_link = "That invitation doesn't work. Ask the organizer for a new link."

test "only the organizer sees or renews the link, and an old one stops working" with scenarios {
  play(() => {
    (lake, di) = (lake_group(), joined("Di"))
    expect refusal(lake.bo, Server.invitations.code(lake.trip)) == "Only the organizer can do that."
    expect refusal(lake.bo, Server.invitations.renew(lake.trip))
      == "Only the organizer can do that."
    expect refusal(di, Server.invitations.preview(lake.trip, "")) == dead_link

    preview_it = Server.invitations.preview(lake.trip, lake.code)
    expect anonymous().send(preview_it) fails e and e.kind is :signed_out
    expect di.send(preview_it).organizer == "Ann"

    lake.ann.send(Server.invitations.renew(lake.trip))
    expect refusal(di, preview_it) == dead_link
    expect lake.add_camper(di, days(2, 6)) fails e and e.message == dead_link
  })
}

test "a camper joins once, with dates that are inside the trip's" with scenarios {
  play(() => {
    (lake, di) = (lake_group(), joined("Di"))
    for stay in [days(1, 4), days(4, 7)] {
      expect lake.add_camper(di, stay) fails e
        and e.message == "Choose dates from July 2 to July 6."
    }

    expect lake.add_camper(di, days(4, 4)) fails e
      and e.message == "Leave at least a day after you arrive."
    expect lake.add_camper(lake.bo, days(2, 6)) fails e
      and e.message == "You're already on this trip."
    expect lake.plan(lake.cy).campers.map(it => it.name) == ["Bo", "Ann", "Cy"]
  })
}
