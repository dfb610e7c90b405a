// Three campers take generated steps, in orders that nobody would think to write down.
import time { Date }
import server/scenarios { TestClient }
import ../share/gear { Gear }
import ../share/stay { days }
import ./campers
import ./group { Group }
import ./keeping { with_stove }
import ./main { play }

type Who = ann | bo | cy
type Day = Int where 2 <= it <= 5
type Step = ask(Who) | offer | accept | call_off | set_dates(Day, Day) | cy_drops_out_and_rejoins

test "the plan offers just the moves that work, and a keeper has always said yes" (
  steps: List<(Who, Step)>,
) with scenarios {
  set_time_limit(5m)
  play(() => {
    (lake, stove) = with_stove()
    var willing_from = Map<Text, Date>()
    for (who, step) in steps {
      camper = client(lake, who)
      has_worked = take_step(lake, stove, camper, step)
      Gear { owner, keepers, next_handover, .. } = lake.seen(stove).value
      if has_worked and step is :offer | :accept {
        willing_from[lake.plan(camper).me.id] = owner.stay.leaves
      }

      if keepers.is_empty() and next_handover.partner() is none { willing_from = Map() }
      if keepers.first() is some(keeper) {
        expect willing_from.get(keeper.id) is some(day) and day <= owner.stay.leaves
        expect keeper.stay.arrives <= owner.stay.leaves < keeper.stay.leaves
      }
    }
  })
}

fn client(lake: Group, who: Who) -> TestClient {
  match who {
    :ann => lake.ann
    :bo => lake.bo
    :cy => lake.cy
  }
}

// Returns whether the server allowed the step, and checks that the plan had said that it would.
fn take_step(lake: Group, stove: Str, camper: TestClient, step: Step) -> Bool {
  was_offered = is_offered(lake, camper, step)
  send_step(lake, stove, camper, step) catch error {
    expect not was_offered and error.kind is :forbidden | :invalid
    return false
  }

  expect was_offered
  true
}

fn is_offered(lake: Group, camper: TestClient, step: Step) -> Bool {
  plan = lake.plan(camper)
  pledge = plan.pledges[0]
  match step {
    :ask(keeper) => pledge.moves.has(:ask)
      and plan.possible_keepers(pledge.gear).has(lake.plan(client(lake, keeper)).me)
    :offer => pledge.moves.has(:offer)
    :accept => pledge.moves.has(:accept)
    :call_off => pledge.moves.has(:call_off)
    :set_dates(_, _) | :cy_drops_out_and_rejoins => true
  }
}

fn send_step(lake: Group, stove: Str, camper: TestClient, step: Step) {
  match step {
    :ask(keeper) => lake.ask(camper, stove, client(lake, keeper))
    :offer => lake.offer(camper, stove)
    :accept => lake.accept(camper, stove)
    :call_off => lake.call_off(camper, stove)
    :set_dates(one, other) => lake.change_stay(camper, days(min(one, other), max(one, other) + 1))
    :cy_drops_out_and_rejoins => {
      lake.cy.send(Server.campers.leave(lake.trip))
      lake.add_camper(lake.cy, days(3, 5))
    }
  }
}
