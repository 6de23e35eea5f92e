// The link to join a household: the card that offers it, and the screen that it opens.
import browser
import icons { Icon }
import router
import widgets/dialog
import widgets/toasts
import ../../src/invitations
import ./layout { Field, Shell }

pub view InvitationCard(household_id: Str) {
  var origin = ""
  live code = Server.invitations.code()

  // A browser doesn't send what follows the # to any server, so the code stays out of access logs.
  live link = @code.map(secret => "{@origin}/join#{secret}") else ""

  // Only a browser knows this, and a server may draw the view too.
  task find_origin { @origin = window.location.origin }

  fn copy_link() {
    if await Clipboard.write(@link) {
      toasts.show("Link copied", kind: :success)
    } else {
      toasts.show("Your browser wouldn't copy it. Select the link, and copy it yourself.")
    }
  }

  // The card may be another household's by the time that they answer.
  fn replace_link(asked_in: Text) {
    detail = "The old one will stop working. Nobody who has joined is affected."
    if await dialog.confirm("Replace the link?", detail: detail, accept: "Replace it") {
      await Server.invitations.replace_link(asked_in)
    }
  }

  <div class="card stack">
    <hgroup>
      <h2>"Invite your housemates"</h2>
      <p>"Anyone who has this link can join your plan."</p>
    </hgroup>
    <input aria-label="Link to join" readonly value={@link}/>
    <div class="row">
      <button class="primary" disabled={@code is none} on.click={await copy_link()}>
        <Icon name={icons.link}/>"Copy link"
      </button>
      <button class="ghost" on.click={await replace_link(household_id)}>"Replace this link"</button>
    </div>
  </div>
}

view JoinScreen() at "/join" in Shell {
  live answer = Server.invitations.destination(router.fragment())

  <title>"Join a household"</title>
  <main class="flow narrow">
    match @answer {
      none => <div class="skeleton"></div>
      some(none) => <hgroup>
        <h1>"That link no longer works"</h1><p>"Ask your housemates for a new one."</p>
      </hgroup>
      some(some(place)) if place.is_my_home => <AlreadyHome name={place.household_name}/>
      some(some(place)) => <Offer name={place.household_name}/>
    }
  </main>
}

view AlreadyHome(name: Str) {
  <div class="card stack">
    <hgroup>
      <h1>"There's no need to join"</h1>
      <p>"You already live at {name}."</p>
    </hgroup>
    <a class="button primary" href="/">"Go to this week"</a>
  </div>
}

view Offer(name: Str) {
  live needs_another_name = Server.invitations.needs_another_name(router.fragment())

  <form
    class="card"
    on.submit={
      await Server.invitations.accept(router.fragment(), form)
      router.replace("/")
    }
  >
    <hgroup>
      <h1>"There's a seat for you"</h1>
      <p>"You're invited to share the dinner plan at {name}."</p>
    </hgroup>
    if @needs_another_name == true {
      <p role="status">"Someone there has the same name as you, so choose another."</p>
      <Field label="Your name" name="name" required/>
    }
    <button class="primary">"Join {name}"</button>
  </form>
}
