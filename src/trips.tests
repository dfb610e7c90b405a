import time { Date }
import server/scenarios { anonymous }
import ../share/stay { Stay, days, july }
import ./account { joined }
import ./main { play, refusal }

pub fn lake_trip(dates: Stay) -> TripDetails {
  TripDetails { name: "Lake week", place: "Loon Lake", dates, notes: "" }
}

test "a trip needs an account, and from 1 to 30 nights that aren't over" with scenarios {
  play(() => {
    ann = joined("Ann")
    _ = ann.send(Server.trips.start(lake_trip(days(1, 31))))
    expect anonymous().send(Server.trips.start(lake_trip(days(2, 6)))) fails e
      and e.kind is :signed_out

    for (arrives, leaves, reason) in [
      (july(6), july(2), "The last day has to be after the first."),
      (july(2), july(2), "The last day has to be after the first."),
      (july(1), Date { year: 2027, month: 8, day: 1 }, "A trip can last up to 30 nights."),
      (
        Date { ..july(2), year: 2026 },
        Date { ..july(6), year: 2026 },
        "Those dates have already passed.",
      ),
    ] {
      expect refusal(ann, Server.trips.start(lake_trip(Stay { arrives, leaves }))) == reason
    }
  })
}
