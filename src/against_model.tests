// Four people take generated steps on the server and on the model in model.tests, while the days
// go by. After each step, all that each of them is sent has to match.
import calls { Edit, Seen }
import time { Date }
import server/scenarios { TestClient, kill, start, wait }
import ../share/camper { Camper }
import ../share/gear { Gear }
import ../share/handover { Handover, Move }
import ../share/need { Need, NeedDetails }
import ../share/packing_list { PackingList }
import ../share/plan { Plan, Pledge }
import ../share/stay { Stay }
import ../share/terms { Terms }
import ../share/undoing { CamperRemoval, Custody, Ending, Warning }
import ./account
import ./campers { Attendance }
import ./group { lake_trip, with_stove }
import ./invitations
import ./keeping
import ./main { play }
import ./model {
  BulkStep, Days, HandoverStep, ItemStep, Kind, Model, ModelCamper, ModelItem, Step, TripStep, Who,
}
import ./needs { Removal }
import ./packing
import ./plans
import ./pledges
import ./trips { Deletion }

data Turn { who: Who, step: Step }
type Turns = List<Turn> where it.size <= 60

// Bo and Cy each bring two things. There's a keeper, a request, an offer and a refusal.
const opening: List<Turn> = [
  Turn { who: :bo, step: :on_trip(:join(Days { first: 1, nights: 1 }, 1)) },
  Turn { who: :cy, step: :on_trip(:join(Days { first: 2, nights: 1 }, 3)) },
  Turn { who: :di, step: :on_trip(:join(Days { first: 1, nights: 3 }, 2)) },
  Turn { who: :ann, step: :on_trip(:add_need(:stove)) },
  Turn { who: :ann, step: :on_trip(:add_need(:tent)) },
  Turn { who: :bo, step: :pledge(:stove) },
  Turn { who: :cy, step: :pledge(:tent) },
  Turn { who: :bo, step: :pledge(:tent) },
  Turn { who: :cy, step: :pledge(:stove) },
  Turn { who: :cy, step: :on_handover(0, :offer) },
  Turn { who: :bo, step: :on_handover(0, :accept) },
  Turn { who: :cy, step: :on_handover(1, :ask(:di)) },
  Turn { who: :ann, step: :on_handover(2, :offer) },
  Turn { who: :di, step: :on_handover(3, :offer) },
  Turn { who: :di, step: :on_handover(3, :call_off(0)) },
]

test "the server agrees with a plain model of a trip" (turns: Turns) with scenarios {
  set_time_limit(5m)
  play(() => play_turns(turns))
}

// Bo's stove goes on to Di and Ann, and Cy's tent to Di, who asks Ann.
const passing_on: List<Step> = [
  :on_handover(0, :ask(:di)),
  :on_handover(0, :accept),
  :on_handover(0, :offer),
  :on_handover(0, :accept),
  :on_handover(1, :accept),
  :on_handover(1, :ask(:ann)),
  :on_item(0, :load(true)),
]

type HalfDays = Int where 0 <= it <= 6

fn passed_on(half_days: Int) -> List<Turn> {
  (passing_on + List.filled(half_days, Step.pause(:twelve_hours))).map(step => Turn {
    who: :bo,
    step,
  })
}

test "they agree on a trip whose items are passed on" (half_days: HalfDays, turns: Turns)
    with scenarios {
  set_time_limit(5m)
  play(() => play_turns(passed_on(half_days) + turns))
}

// By then none, one, two and all three of the stove's handovers have happened, and then the trip is
// over. Each step is tried on what the one before it has left of the line.
test "they agree on each way to end a handover, as a stove goes down its line" with scenarios {
  set_time_limit(5m)
  half_days = each(0, 1, 3, 5, 11)
  steps: List<Step> = each(
    [:on_handover(0, :call_off(2)), :on_handover(0, :call_off(1)), :on_handover(0, :call_off(0))],
    [:on_handover(1, :call_off(1)), :on_handover(0, :call_off(1)), :on_trip(:drop_out)],
    [:on_trip(:drop_out), :on_trip(:remove(:cy)), :on_handover(0, :call_off(0))],
    [
      :on_trip(:set_dates(Days { first: 1, nights: 2 }, 1)),
      :on_trip(:set_dates(Days { first: 3, nights: 2 }, 1)),
    ],
  )
  play(() => play_turns(passed_on(half_days) + steps.map(step => Turn { who: :di, step })))
}

// Gear goes on to Di and then Ann, for as long as there's time. The days pass before it's asked
// for, or while it waits for an answer.
test "they agree on leaving everything and accepting all, on each day of the trip" with scenarios {
  set_time_limit(5m)
  steps: List<BulkStep> = [:ask_all(:di), :accept_all, :accept_all, :ask_all(:ann), :accept_all]
  (half_days, done_first) = (each(0, 3, 5, 7, 11), each(0, 1, 4))
  var turns = steps.map(it => Turn { who: :di, step: :in_bulk(it) })
  for _ in 0..half_days {
    turns.insert(done_first, Turn { who: :di, step: :pause(:twelve_hours) })
  }

  play(() => play_turns(turns))
}

const one_of_each_step: List<Step> = [
  :on_handover(0, :call_off(0)),
  :on_handover(1, :accept),
  :on_handover(2, :accept),
  :on_handover(3, :ask(:ann)),
  :on_handover(0, :offer),
  :on_item(1, :pack(true)),
  :on_item(1, :load(true)),
  :on_item(2, :withdraw),
  :pledge(:tent),
  :on_trip(:move_trip(Days { first: 1, nights: 1 })),
  :on_trip(:set_dates(Days { first: 1, nights: 1 }, 2)),
  :on_trip(:rename_need(:tent, :kayak)),
  :on_trip(:remove_need(:tent)),
  :on_trip(:add_need(:tent)),
  :on_trip(:rename_need(:tent, :kayak)),
  :on_trip(:drop_out),
  :on_trip(:join(Days { first: 1, nights: 1 }, 1)),
  :on_trip(:remove(:cy)),
  :on_trip(:make_organizer(:di)),
]

// Generated steps seldom get as far as the end of the trip. If it's cut short, it's over while some
// campers are still down as being there.
test "they agree on each kind of step, on each day until the trip is over" with scenarios {
  set_time_limit(5m)
  var steps: List<Step> = [:on_trip(:move_trip(Days { first: 1, nights: each(1, 4) }))]
  steps.extend(List.filled(each(0..=11), Step.pause(:twelve_hours)))
  steps.extend(one_of_each_step)
  play(() => play_turns(steps.map(step => Turn { who: :bo, step })))
}

// Cy has Bo's stove, and no tent has a keeper.
test "they agree on what can be done about gear in a keeper's hands once the trip is over"
    with scenarios {
  set_time_limit(5m)
  var steps = List.filled(11, Step.pause(:twelve_hours))
  steps.extend([:on_item(0, :withdraw), :on_trip(:drop_out), :on_trip(:remove_need(:tent))])
  steps.push(
    each(:on_trip(:remove_need(:stove)), :on_trip(:remove(:cy)), :on_handover(0, :call_off(0)))
  )
  steps.push(:on_trip(:drop_out))
  play(() => play_turns(steps.map(step => Turn { who: :bo, step })))
}

fn play_turns(turns: [Turn]) {
  var model = Model(:ann, Days { first: 1, nights: 4 })
  camp = Camp(model.days)
  for turn in opening { expect camp.take_turn(edit model, turn) }
  for turn in turns {
    _ = camp.take_turn(edit model, turn)
    camp.compare_with(model)
  }

  deletion = Deletion {
    details: lake_trip(in_march(model.days)),
    held: camp.held(model, _ => true),
  }

  camp.client(model.organizer).send(Server.trips.delete(camp.trip, Seen.of(deletion)))
  lake_id = camp.lake_plan.trip_id
  for client in camp.clients {
    expect client.send(Server.plans.mine()).map(it => it.id) == [lake_id]
  }

  lake_plan = camp.client(:ann).send(Server.plans.one(lake_id))
  expect lake_plan == Plan { ..camp.lake_plan, first_day_left: lake_plan.first_day_left }
}

// The real trip, with its `clients` in the order of `Who.all`. All four are also going to the lake
// in July, and nothing that's done here may touch that trip.
data Camp { trip: Text, clients: List<TestClient>, lake_plan: Plan }

fn Camp.new(days: Days) -> Camp {
  (lake, stove) = with_stove()
  lake.add_camper(lake.di, lake.plan(lake.ann).details.dates)
  lake.hand_over(lake.bo, stove, lake.cy)
  lake.offer(lake.di, lake.pledge(lake.cy, lake.add_need("Tent")))
  Camp {
    trip: lake.ann.send(Server.trips.start(lake_trip(in_march(days)))),
    clients: [lake.ann, lake.bo, lake.cy, lake.di],
    lake_plan: lake.plan(lake.ann),
  }
}

fn Camp.client(self, who: Who) -> TestClient { @clients[Int(who)] }

fn Camp.plan(self, who: Who) -> Plan { @client(who).send(Server.plans.one(@trip)) }

fn in_march(days: Days) -> Stay {
  Stay { arrives: march(days.first), leaves: march(days.last()) }
}

fn march(day: Int) -> Date { Date.of(2027, 3, day) else panic("March has no such day") }

// Everyone who may not take the step tries it, and has to be refused. Then `turn.who` takes it, or
// else the next person who may. Returns whether anyone did.
fn Camp.take_turn(self, edit model: Model, turn: Turn) -> Bool {
  people = Who.all[Int(turn.who)..] + Who.all[..Int(turn.who)]
  for other in people.filter(it => not model.allows(it, turn.step)) {
    expect @send(model, @client(other), turn.step) fails e
      and e.kind is :forbidden | :invalid | :not_found
  }

  who = people.first_where(it => model.allows(it, turn.step)) else return false
  @send(model, @client(who), turn.step)
  model.apply(who, turn.step)
  true
}

// Everyone acts on what the organizer's screen shows, even someone who is off the trip.
fn Camp.send(self, model: Model, client: TestClient, step: Step) {
  plan = @plan(model.organizer)
  match step {
    :on_trip(it) => @send_on_trip(model, plan, client, it)
    :pledge(kind) => client.send(Server.pledges.add(@trip, Seen.of(@need_in(plan, kind)), 1, ""))
    :on_item(number, it) => @send_on_item(@gear_in(plan, model.position(number)), client, it)
    :on_handover(number, it) =>
      @send_on_handover(Seen.of(@gear_in(plan, model.position(number))), client, it)
    :in_bulk(it) => @send_in_bulk(client, it)
    :pause(:twelve_hours) => wait(12h)
    :pause(:restart) => {
      kill()
      start([])
    }
  }
}

fn Camp.send_on_trip(self, model: Model, plan: Plan, client: TestClient, step: TripStep) {
  match step {
    :join(days, party) => {
      code = @client(who_is(plan.me)).send(Server.invitations.code(@trip))
      name = client.send(Server.account.my_name())
      attendance = Attendance { stay: in_march(days), party }
      client.send(Server.invitations.accept(@trip, code, attendance, name))
    }
    :set_dates(days, party) => {
      me = client.send(Server.plans.one(@trip)).me
      was = Attendance { stay: me.stay, party: me.party }
      change = Edit.of(was, Attendance { stay: in_march(days), party })
      warned = @warnings(model, plan, who_is(me), ModelCamper { days, party })
      _ = client.send(Server.campers.set_dates(@trip, Seen.of(warned), change))
    }
    :drop_out => client.send(Server.campers.leave(@trip))
    :remove(other) => {
      held = @held(model, it => model.have_had(it).has(other))
      removal = CamperRemoval { camper: @camper_in(plan, other), held }
      warned = @endings(model, plan, other)
      client.send(Server.campers.remove(@trip, Seen.of(removal), Seen.of(warned)))
    }
    :make_organizer(other) =>
      client.send(Server.campers.make_organizer(@trip, Seen.of(@camper_in(plan, other))))
    :move_trip(days) =>
      _ = client.send(Server.trips.update(@trip, Edit.of(plan.details, lake_trip(in_march(days)))))
    :add_need(kind) => _ = client.send(Server.needs.add(@trip, NeedDetails { name: kind.name }))
    :rename_need(kind, to) => {
      need = @need_in(plan, kind)
      change = Edit.of(need.details, NeedDetails { name: to.name })
      _ = client.send(Server.needs.update(@trip, need.id, change))
    }
    :remove_need(kind) => {
      need = @need_in(plan, kind)
      item_ids = plan.pledges_for(need).map(it => it.gear.id)
      held = @held(model, it => it.kind == kind)
      client.send(Server.needs.remove(@trip, Seen.of(Removal { need, item_ids, held })))
    }
  }
}

// What the model says that the dates form has to warn of.
fn Camp.warnings(self, model: Model, plan: Plan, who: Who, camper: ModelCamper) -> List<Warning> {
  var warnings = List<Warning>()
  for at, item in model.items {
    (people, is_asked_again) = model.let_down(who, camper, at)
    if people.is_empty() { continue }
    ids = people.map(it => @camper_in(plan, it).id)
    warnings.push(Warning {
      item_id: plan.pledges[at].gear.id,
      outcome: match (is_asked_again, model.has_passed(camper.days.last())) {
        (false, _) => :lapses
        (true, false) => :is_asked_again
        (true, true) => :is_too_late
      },
      keeper_id: if is_asked_again or item.lined_up().size > 2 { ids[0] } else { none },
      later_ids: ids[1..],
    })
  }

  warnings
}

// The handovers that the model says would end if this camper were removed.
fn Camp.endings(self, model: Model, plan: Plan, who: Who) -> List<Ending> {
  var endings = List<Ending>()
  for at, item in model.items {
    people = item.lined_up()
    first = max(people.find(who) else people.size, 1)
    if first == people.size { continue }
    endings.push(Ending {
      item_id: plan.pledges[at].gear.id,
      giver_id: @camper_in(plan, people[first - 1]).id,
      keeper_ids: people[first..].map(it => @camper_in(plan, it).id),
      is_last_agreed: people == item.line(),
    })
  }

  endings
}

// What the model says that the organizer's question has to name.
fn Camp.held(self, model: Model, is_affected: fn(ModelItem) -> Bool) -> List<Custody> {
  plan = @plan(model.organizer)
  var held = List<Custody>()
  for at, item in model.items {
    if model.have_had(item).last() is some(holder) and is_affected(item) {
      keeper = @camper_in(plan, holder)
      held.push(Custody { item_id: plan.pledges[at].gear.id, keeper_id: keeper.id })
    }
  }

  held
}

fn Camp.send_on_item(self, gear: Gear, client: TestClient, step: ItemStep) {
  client.send(match step {
    :withdraw => Server.pledges.withdraw(@trip, Seen.of(gear))
    :pack(is_packed) => Server.packing.set_packed(gear.id, @trip, is_packed)
    :load(is_loaded) => Server.packing.set_loaded(gear.id, @trip, is_loaded)
  })
}

fn Camp.send_on_handover(self, seen: Seen<Gear>, client: TestClient, step: HandoverStep) {
  client.send(match step {
    :ask(keeper) => Server.keeping.ask(@trip, seen, @camper_in(@lake_plan, keeper).id)
    :offer => Server.keeping.offer(@trip, seen)
    :accept => Server.keeping.accept(@trip, seen)
    :call_off(at) => Server.keeping.call_off(@trip, seen, at)
  })
}

// This sends what the caller's own screen has. If that's nothing, it sends the lake's items, which
// have to be refused.
fn Camp.send_in_bulk(self, client: TestClient, step: BulkStep) {
  plan = client.send(Server.plans.one(@trip))
  shown = match step {
    :ask_all(_) => PackingList(plan.pledges, plan.me.id).take_home
      .filter(it => it.gear.next_handover.partner() is none)
    :accept_all => plan.questions()
  }

  seen =
    Seen.of((if shown.is_empty() { @lake_plan.pledges } else { shown }).map(it => Terms(it.gear)))
  client.send(match step {
    :ask_all(keeper) => Server.keeping.ask_all(@trip, seen, @camper_in(@lake_plan, keeper).id)
    :accept_all => Server.keeping.accept_all(@trip, seen)
  })
}

// If this trip has no such camper, need or item, these three give the lake's, which has to be
// refused.
fn Camp.camper_in(self, plan: Plan, who: Who) -> Camper {
  (plan.campers + @lake_plan.campers).first_where(it => who_is(it) == who)
    else panic("everyone goes to the lake")
}

fn Camp.need_in(self, plan: Plan, kind: Kind) -> Need {
  plan.needs.first_where(it => it.details.name == kind.name) else @lake_plan.needs[0]
}

fn Camp.gear_in(self, plan: Plan, at: Int) -> Gear {
  (plan.pledges.get(at) else @lake_plan.pledges[0]).gear
}

fn who_is(camper: Camper) -> Who {
  Who.from_name(camper.name.lower_ascii()) else panic("a stranger")
}

fn Camp.compare_with(self, model: Model) {
  for who in Who.all {
    if model.campers.has(who) {
      compare_plan(@plan(who), model, who)
    } else {
      expect @plan(who) fails e and e.kind is :not_found
    }
  }
}

fn compare_plan(plan: Plan, model: Model, who: Who) {
  expect plan.details.dates == in_march(model.days) and plan.is_over == model.is_over()
  for day in 1..=7 {
    expect (march(day) < plan.first_day_left) == model.has_passed(day)
  }

  expect who_is(plan.me) == who and plan.may_pledge == model.may_pledge(who)
  expect plan.may_find_keeper() == model.may_find_keeper(who)
  expect plan.may_organize == (who == model.organizer)
  expect plan.may_organize == (plan.me.id == plan.organizer_id)
  expect plan.needs.map(it => it.details.name).join(" ") == model.needs.map(it => it.name).join(" ")
  expect plan.campers.size == model.campers.size
  for camper in plan.campers {
    expect model.campers.get(who_is(camper)) is some(it)
      and camper.stay == in_march(it.days)
      and camper.party == it.party
  }

  list = PackingList(plan.pledges, plan.me.id)
  expect plan.pledges.size == model.items.size
  for at, pledge in plan.pledges {
    item = model.items[at]
    compare_pledge(pledge, item, model, who)
    expect list.bring.has(pledge) == (who == item.owner)
    expect list.take_home.has(pledge) == (who == item.driver())
    expect list.leave_behind.has(pledge) == (item.line().has(who) and who != item.driver())
    expect plan.possible_keepers(pledge.gear).has(plan.me) == model.could_keep(who, item)
  }
}

fn compare_pledge(pledge: Pledge, item: ModelItem, model: Model, who: Who) {
  expect pledge.gear.name == item.kind.name and who_is(pledge.gear.owner) == item.owner
  expect pledge.is_packed == item.is_packed and pledge.is_loaded == (item.loaded_by == who)
  expect pledge.shows_take_back == (who == item.owner and not model.is_over())
  expect pledge.gear.is_in_keepers_hands() == model.is_with_keeper(item)
  expect who_is(pledge.gear.in_hands_of()) == (model.have_had(item).last() else item.owner)
  can_be_accepted = Who.all.any(anyone => model.allows_move(anyone, item, :accept))
  expect pledge.is_too_late == (item.next is :asked(_) | :offered(_) and not can_be_accepted)
  moves: List<Move> = [:ask, :offer, :accept, :call_off(0), :call_off(1), :call_off(2)]
  expect pledge.moves == moves.filter(move => model.allows_move(who, item, move))
  expect pledge.gear.keepers.map(it => who_is(it)) == item.keepers
  expect item.next == match pledge.gear.next_handover {
    :unplanned => :unplanned
    :asked(camper) => :asked(who_is(camper))
    :offered(camper) => :offered(who_is(camper))
    :declined(camper) => :declined(who_is(camper))
    :lapsed => :lapsed
  }
}
