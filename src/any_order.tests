// Three campers take generated steps, in orders that nobody would think to write down.
import time { Date }
import server/scenarios { TestClient }
import ../share/gear { Gear }
import ../share/stay { days }
import ./campers
import ./group { Group, with_stove }
import ./main { play }

type Who = ann | bo | cy
type Day = Int where 2 <= it <= 5
type Place = Int where 0 <= it <= 2

type Step =
  | ask(Who)
  | offer
  | accept
  | call_off(Place)
  | set_dates(Day, Day)
  | cy_drops_out_and_rejoins

test "the plan offers just the moves that work, and a keeper has always said yes" (
  steps: List<(Who, Step)>,
) with scenarios {
  set_time_limit(5m)
  play(() => {
    (lake, stove) = with_stove()
    var willing_from = Map<Text, Date>()
    for (who, step) in steps {
      camper = client(lake, who)
      has_worked = take_step(lake, stove, camper, step)
      Gear { owner, keepers, next_handover, .. } = lake.seen(stove).value
      (line, me) = ([owner] + keepers, lake.plan(camper).me)
      if has_worked and step is :offer { willing_from[me.id] = line[line.size - 1].stay.leaves }
      if has_worked and step is :accept and keepers.last() == me {
        willing_from[me.id] = line[line.size - 2].stay.leaves
      }

      willing_from.retain(
        (id, _) => keepers.any(it => it.id == id) or next_handover.partner()?.id == id
      )
      for at, keeper in keepers {
        expect willing_from.get(keeper.id) is some(day) and day <= line[at].stay.leaves
        expect keeper.stay.arrives <= line[at].stay.leaves < keeper.stay.leaves
      }
    }
  })
}

fn client(lake: Group, who: Who) -> TestClient {
  match who {
    :ann => lake.ann
    :bo => lake.bo
    :cy => lake.cy
  }
}

// Returns whether the server allowed the step, and checks that the plan had said that it would.
fn take_step(lake: Group, stove: Str, camper: TestClient, step: Step) -> Bool {
  was_offered = is_offered(lake, camper, step)
  send_step(lake, stove, camper, step) catch error {
    expect not was_offered and error.kind is :forbidden | :invalid
    return false
  }

  expect was_offered
  true
}

fn is_offered(lake: Group, camper: TestClient, step: Step) -> Bool {
  plan = lake.plan(camper)
  pledge = plan.pledges[0]
  match step {
    :ask(keeper) => pledge.moves.has(:ask)
      and plan.possible_keepers(pledge.gear).has(lake.plan(client(lake, keeper)).me)
    :offer => pledge.moves.has(:offer)
    :accept => pledge.moves.has(:accept)
    :call_off(at) => pledge.moves.has(:call_off(at))
    :set_dates(_, _) | :cy_drops_out_and_rejoins => true
  }
}

fn send_step(lake: Group, stove: Str, camper: TestClient, step: Step) {
  match step {
    :ask(keeper) => lake.ask(camper, stove, client(lake, keeper))
    :offer => lake.offer(camper, stove)
    :accept => lake.accept(camper, stove)
    :call_off(at) => lake.call_off(camper, stove, step: at)
    :set_dates(one, other) => lake.change_stay(camper, days(min(one, other), max(one, other) + 1))
    :cy_drops_out_and_rejoins => {
      lake.cy.send(Server.campers.leave(lake.trip))
      lake.add_camper(lake.cy, days(3, 5))
    }
  }
}
