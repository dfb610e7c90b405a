import browser
import icons { Icon }
import widgets/dialog
import widgets/toasts
import ../../src/invitations

// The organizer's link to share.
pub view InvitationLink(trip_id: Text) {
  live code = Server.invitations.code(trip_id)
  var origin = ""

  // The server draws this screen first, and has no window to ask.
  task find_origin { @origin = window.origin }

  <section>
    <h2>"Invite the others"</h2>
    <p class="muted">"Anyone who has this link can join, and enter their own dates."</p>
    if @code is some(code) {
      link = "{@origin}/join/{trip_id}/{code}"
      <div class="row">
        <input aria-label="Invitation link" value={link} readonly style.flex="1 1 20rem"/>
        <button on.click={await copy_link(link)}><Icon name={icons.link}/>"Copy link"</button>
        <button class="ghost" on.click={await renew(trip_id)}>"Make a new link"</button>
      </div>
    }
  </section>
}

fn copy_link(link: Text) {
  if await Clipboard.write(link) {
    toasts.show("The link is copied.", kind: :success)
  } else {
    toasts.show(
      "Your browser wouldn't copy the link. Select it and copy it yourself.",
      kind: :error,
    )
  }
}

fn renew(trip_id: Text) {
  detail = "The old one will stop working. Everyone who has joined stays on the trip."
  if await dialog.confirm("Make a new link?", detail: detail, accept: "Replace the link") {
    await Server.invitations.renew(trip_id)
  }
}
