// What a camper can do about an item. The server has said what's allowed.
import calls
import icons { Icon }
import widgets/dialog
import ../../share/plan { Plan, Pledge }
import ../../src/keeping
import ../../src/pledges
import ./keeper_form { KeeperDialog }
import ./warnings

pub view PledgeButtons(plan: Plan, pledge: Pledge) {
  live decision = calls.deciding_on(pledge.gear)
  live item = pledge.full_title()

  // An owner's buttons follow the line. For a keeper, this keeps Say no next to Accept.
  live is_own = pledge.gear.owner.id == plan.me.id
  live moves = if @is_own {
    pledge.moves
  } else {
    pledge.moves.sorted_by(it => it is :call_off(step) and step < pledge.gear.keepers.size)
  }

  var is_asking = false

  fn call_off(step: Size) {
    if step < pledge.gear.keepers.size {
      if not await dialog.confirm(
        "Call off this handover?",
        detail: warnings.for_call_off(pledge, step),
        accept: "Call it off",
      ) {
        return
      }
    }

    await Server.keeping.call_off(plan.trip_id, @decision.seen, step)
  }

  fn withdraw() {
    question = "Take back your pledge of “{pledge.title}”?"
    if await dialog.confirm(
      question,
      detail: warnings.for_taking_back(pledge),
      accept: "Take it back",
      is_destructive: true,
    ) {
      await Server.pledges.withdraw(plan.trip_id, @decision.seen)
    }
  }

  <div class="row pledge-buttons">
    for move in @moves key move {
      match move {
        :ask => if not plan.possible_keepers(pledge.gear).is_empty() {
          <ItemButton label="Find a keeper" item={@item} on.click={@is_asking = true}/>
        }
        :offer => <ItemButton
          label="Offer to keep it"
          item={@item}
          on.click={await Server.keeping.offer(plan.trip_id, @decision.seen)}
        />
        :accept => <ItemButton
          label="Accept"
          item={@item}
          class="primary"
          on.click={await Server.keeping.accept(plan.trip_id, @decision.seen)}
        />
        :call_off(step) => <ItemButton
          label={call_off_label(pledge, step)}
          item={@item}
          on.click={await call_off(step)}
        />
      }
    }
    if pledge.shows_take_back {
      <button
        class="ghost icon small"
        aria-label="Take back: {@item}"
        data-tip="Take back this pledge"
        on.click={await withdraw()}
      >
        <Icon name={icons.trash_2}/>
      </button>
    }
  </div>
  if @is_asking {
    <KeeperDialog plan={plan} pledge={pledge} on.close={@is_asking = false}/>
  }
}

fn call_off_label(pledge: Pledge, step: Int) -> Text {
  gear = pledge.gear
  if step == gear.keepers.size and pledge.awaits_my_answer() { return "Say no" }
  if gear.handover_count() == 1 { return "Call off" }
  "Call off {gear.in_line(step).name} to {gear.receiver(step).name}"
}

// A list has many buttons with the same label, so a screen reader hears the item's name too.
view ItemButton(label: Str, item: Str, ...button) {
  <button class="small" aria-label="{label}: {item}" ...>{label}</button>
}
