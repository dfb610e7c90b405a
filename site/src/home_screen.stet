// The first screen lists the trips that someone is on.
import icons { Icon }
import ../../src/plans { TripSummary }
import ./layout { HomeLayout }
import ./trip_facts { CoverageBadge, TripFacts }
import ./trip_forms { NewTripDialog }

view HomeScreen() at "/" in HomeLayout {
  live trips = await Server.plans.mine()
  live coming = @trips.filter(trip => not trip.is_over)
  live past = @trips.filter(trip => trip.is_over).reversed()
  var is_starting = false

  <title>"Your trips"</title>
  <main class="flow">
    <header>
      <h1>"Your trips"</h1>
      <button class="primary" on.click={@is_starting = true}>
        <Icon name={icons.plus}/>"Start a trip"
      </button>
    </header>
    if @coming.is_empty() {
      <div class="empty">
        <Icon name={icons.tent_tree}/>
        <h2>"No trips coming up"</h2>
        <p>"Start one, or ask your organizer for their invitation link."</p>
      </div>
    } else {
      <TripCards trips={@coming}/>
    }
    if not @past.is_empty() {
      <section class="past">
        <h2>"Past trips"</h2>
        <TripCards trips={@past}/>
      </section>
    }
    if @is_starting { <NewTripDialog on.close={@is_starting = false}/> }
  </main>
}

view TripCards(trips: [TripSummary]) {
  <div class="trip-cards">
    for trip in trips {
      <a class="card trip-card" href="/trips/{trip.id}">
        <h2 class="night-sky">{trip.details.name}</h2>
        <div class="stack">
          <TripFacts when={trip.details.dates} place={trip.details.place}/>
          <p class="row">
            <span class="badge">{trip.people.with_noun("person", "people")}</span>
            if trip.has_needs { <CoverageBadge coverage={trip.coverage}/> }
            if trip.questions > 0 {
              <span class="badge danger">
                "{trip.questions.with_noun("question", "questions")} for you"
              </span>
            }
          </p>
        </div>
      </a>
    }
  </div>
}
