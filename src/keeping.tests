import server/scenarios { kill, start }
import ../share/stay { days }
import ./account { joined }
import ./group { with_stove }
import ./main { play, race, refusal }

test "only the last in line asks, and only the person who was asked accepts" with scenarios {
  play(() => {
    (lake, stove) = with_stove()
    expect lake.ask(lake.ann, stove, lake.cy) fails e
      and e.message == "Only its owner can ask someone to keep it."
    expect lake.accept(lake.cy, stove) fails e
      and e.message == "That's no longer waiting for an answer."

    lake.ask(lake.bo, stove, lake.cy)
    expect lake.accept(each(lake.ann, lake.bo), stove) fails e
      and e.message == "Only Cy can accept that."
    expect lake.accept(joined("Mal"), stove) fails e and e.kind is :not_found
    lake.accept(lake.cy, stove)
    expect lake.keepers(stove) == "Cy"
  })
}

test "an offer waits for the giver" with scenarios {
  play(() => {
    (lake, stove) = with_stove()
    lake.offer(lake.cy, stove)
    expect lake.accept(each(lake.ann, lake.cy), stove) fails e
      and e.message == "Only Bo can accept that."
    lake.accept(lake.bo, stove)
    expect lake.keepers(stove) == "Cy"
  })
}

test "an owner has to call off the first handover before asking someone else" with scenarios {
  play(() => {
    (lake, stove) = with_stove()
    lake.hand_over(lake.bo, stove, lake.cy)
    expect lake.ask(lake.bo, stove, lake.ann) fails e
      and e.message == "Cy is its last keeper, so only they can ask someone else."
    expect lake.call_off(lake.ann, stove) fails e
      and e.message == "Only the two people in a handover can call it off, or the item's owner."

    lake.call_off(each(lake.bo, lake.cy), stove)
    lake.hand_over(lake.bo, stove, lake.ann)
    expect lake.keepers(stove) == "Ann"
  })
}

test "a keeper has to be on the trip, meet their giver and stay longer" with scenarios {
  play(() => {
    (lake, stove) = with_stove()
    expect refusal(lake.bo, Server.keeping.ask(lake.trip, lake.seen(stove), "nobody"))
      == "They aren't on this trip."
    expect lake.ask(lake.bo, stove, lake.bo) fails e
      and e.message == "An item's keeper can't be its owner."

    lake.add_camper(lake.di, each(days(2, 4), days(5, 6)))
    unfit = "A keeper has to be there on the day that Bo leaves, and stay longer."
    expect lake.ask(lake.bo, stove, lake.di) fails e and e.message == unfit
    expect lake.offer(lake.di, stove) fails e and e.message == unfit
  })
}

test "new dates make a handover lapse for good if they don't fit, and not if they do"
    with scenarios {
  play(() => {
    (lake, stove) = with_stove()
    lake.hand_over(lake.bo, stove, lake.cy)
    lake.change_stay(lake.ann, days(2, 3))
    lake.change_stay(lake.cy, days(4, 6))
    expect lake.keepers(stove) == "Cy"

    (camper, stay) = each((lake.cy, days(5, 6)), (lake.cy, days(3, 4)), (lake.bo, days(2, 6)))
    as_it_was = lake.plan(camper).me.stay
    lake.change_stay(camper, stay)
    lake.change_stay(camper, as_it_was)
    expect lake.handover(stove) is :lapsed
  })
}

test "a late yes has to be called off before the giver's leaving day is put back" with scenarios {
  play(() => {
    (early, stove) = with_stove()
    lake = early.on_july(5, 13h)
    lake.change_stay(lake.bo, days(2, 5))
    lake.hand_over(lake.bo, stove, lake.ann)
    expect lake.change_stay(lake.bo, days(2, 4)) fails e
      and e.message.starts_with("Ann has Bo's Stove.")
    expect lake.keepers(stove) == "Ann"

    lake.call_off(lake.bo, stove)
    lake.change_stay(lake.bo, days(2, 4))
    expect lake.ask(lake.bo, stove, lake.ann) fails e
      and e.message == "It's too late for that, since Bo has already left the camp."
  })
}

test "nobody accepts on dates that they haven't seen" with scenarios {
  play(() => {
    (lake, stove) = with_stove()
    lake.ask(lake.bo, stove, lake.cy)
    accepting = Server.keeping.accept(lake.trip, lake.seen(stove))
    lake.change_stay(lake.bo, days(2, 3))
    expect lake.cy.send(accepting) fails e and e.code == "changed_elsewhere"
  })
}

test "of two offers and a request that are sent at once, just one gets through" with scenarios {
  play(() => {
    (lake, stove) = with_stove()
    offering = Server.keeping.offer(lake.trip, lake.seen(stove))
    asking = Server.keeping.ask(lake.trip, lake.seen(stove), lake.plan(lake.cy).me.id)
    replies =
      race([lake.ann.new_call(offering), lake.cy.new_call(offering), lake.bo.new_call(asking)])
    expect replies.map(reply => reply.status()).sorted() == [200, 403, 403]
  })
}

test "a yes that crosses with new dates or a removal leaves no keeper" with scenarios {
  play(() => {
    (lake, stove) = with_stove()
    lake.offer(lake.cy, stove)
    leaving_with_bo = lake.changing_stay(lake.cy, days(3, 4))
    accepting = Server.keeping.accept(lake.trip, lake.seen(stove))
    removing = lake.removing(lake.plan(lake.cy).me)
    is_removed = each(true, false)
    replies = race([
      lake.bo.new_call(accepting),
      if is_removed { lake.ann.new_call(removing) } else { lake.cy.new_call(leaving_with_bo) },
    ])

    // The yes is refused if it comes second. So is the removal, whose question was about an offer.
    expect replies[0].status() is 200 | 403
    if is_removed and replies[0].status() == 200 {
      expect replies[1].contains("changed_elsewhere") and lake.keepers(stove) == "Cy"
      lake.ann.send(lake.removing(lake.plan(lake.cy).me))
    } else {
      expect replies[1].status() == 200
    }

    expect lake.handover(stove) is :lapsed
  })
}

test "of a yes and an earlier leaving day that cross, just one gets through" with scenarios {
  play(() => {
    (lake, stove) = with_stove()
    lake.ask(lake.bo, stove, lake.cy)
    accepting = Server.keeping.accept(lake.trip, lake.seen(stove))
    a_day_earlier = lake.changing_stay(lake.bo, days(2, 3))
    replies = race([lake.cy.new_call(accepting), lake.bo.new_call(a_day_earlier)])

    // Bo's form had no warning, so he has to save again if he comes second.
    expect replies.count(it => it.status() == 200) == 1
    if replies[0].status() == 200 {
      expect lake.plan(lake.bo).me.stay == days(2, 4) and lake.keepers(stove) == "Cy"
      lake.change_stay(lake.bo, days(2, 3))
    }

    expect lake.plan(lake.bo).me.stay == days(2, 3) and lake.handover(stove) is :asked(_)
  })
}

test "a yes outlasts a crash and a restart, and can safely be sent again" with scenarios {
  play(() => {
    (lake, stove) = with_stove()
    lake.ask(lake.bo, stove, lake.cy)
    accepting = Server.keeping.accept(lake.trip, lake.seen(stove))
    same_call = lake.cy.with_header("idempotency-key", "yes")
    _ = simulate(() => same_call.post_call(accepting))
    same_call.send(accepting)
    kill()
    start([])
    expect lake.keepers(stove) == "Cy"
  })
}
