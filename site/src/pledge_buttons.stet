// What a camper can do about an item. The server has said what's allowed.
import calls
import icons { Icon }
import widgets/dialog
import ../../share/plan { Plan, Pledge }
import ../../src/pledges

pub view PledgeButtons(plan: Plan, pledge: Pledge) {
  live decision = calls.deciding_on(pledge.gear)

  fn withdraw() {
    question = "Take back your pledge of “{pledge.title}”?"
    if await dialog.confirm(question, accept: "Take it back", is_destructive: true) {
      await Server.pledges.withdraw(plan.trip_id, @decision.seen)
    }
  }

  <div class="row pledge-buttons">
    if pledge.may_withdraw {
      <button
        class="ghost icon small"
        aria-label="Take back: {pledge.full_title()}"
        data-tip="Take back this pledge"
        on.click={await withdraw()}
      >
        <Icon name={icons.x}/>
      </button>
    }
  </div>
}
