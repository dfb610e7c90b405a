// The screen that an invitation link opens.
import editing { Draft }
import router
import ../../share/stay { Stay }
import ../../src/account
import ../../src/campers { Attendance }
import ../../src/invitations
import ./forms { Field }
import ./layout { HomeLayout }
import ./stay_form { AttendanceFields }
import ./trip_facts { TripFacts }

view JoinScreen(trip_id: Text, code: Text) at "/join/{trip_id}/{code}" in HomeLayout {
  live invitation = await Server.invitations.preview(trip_id, code)
  live account_name = await Server.account.my_name()

  <title>"Join {@invitation.name}"</title>
  <main class="flow narrow">
    <div class="night-sky stack invitation">
      <p>"{@invitation.organizer} invites you to"</p>
      <h1>{@invitation.name}</h1>
      <TripFacts when={@invitation.dates} place={@invitation.place}/>
    </div>
    if @invitation.has_joined {
      <p>"You're on this trip. " <a href="/trips/{trip_id}">"Open it"</a></p>
    } else if @invitation.is_over {
      <p class="alert">"This trip is over."</p>
    } else {
      <JoinForm trip_id={trip_id} code={code} trip_dates={@invitation.dates} name={@account_name}/>
    }
  </main>
}

view JoinForm(trip_id: Text, code: Text, trip_dates: Stay, name: Text) {
  var draft = Draft<Attendance>.blank()
    .preset((edit new) => new.set(Attendance { stay: trip_dates, party: 1 }))

  <form
    class="card"
    edits={edit @draft}
    key={trip_id}
    on.submit={
      await Server.invitations.accept(trip_id, code, form)
      router.replace("/trips/{trip_id}")
    }
  >
    <Field label="Your name on this trip" name="name" value={name} required/>
    <h2>"When will you be there?"</h2>
    <AttendanceFields attendance={edit @draft}/>
    <button class="primary">"Join the trip"</button>
  </form>
}
