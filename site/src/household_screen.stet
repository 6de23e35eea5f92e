// Who lives here, and the organizer's settings.
import avatar { Avatar }
import editing { Draft }
import icons { Icon }
import router
import widgets/dialog
import widgets/menus
import widgets/toasts
import ../../src/households { Profile, Settings }
import ../../src/housemates { Person }
import ./invitation { InvitationCard }
import ./layout { Field, Shell }
import ./set_up { zone_option }

view HouseholdScreen() at "/household" in Shell {
  live people = await Server.housemates.list()
  live household = await Server.households.mine()
  live is_organizer = @people.any(person => person.is_me and person.is_organizer)
  live must_hand_over = @is_organizer and @people.size > 1

  <title>"Household"</title>
  <main class="flow narrow">
    if @household is some(profile) {
      <h1>"Who lives here"</h1>
      <ul class="list">
        for person in @people {
          <PersonRow
            household_id={profile.id}
            person={person}
            has_options={@is_organizer and not person.is_me}
          />
        }
      </ul>
      if @is_organizer {
        <InvitationCard household_id={profile.id}/>
        <SettingsForm household_id={profile.id} settings={profile.settings}/>
      }
    } else {
      // The error page would take the place of the button below.
      <h1>"You aren't in a household."</h1>
      <a href="/">"Go to this week"</a>
    }
    // The button stays while it's hidden, since a question that it had opened would go with it.
    <div>
      if @must_hand_over {
        <p class="muted">"Moving out? Make someone else the organizer first."</p>
      }
      <button
        hidden={@must_hand_over or @household is none}
        on.click={await leave(@household?.id else return, is_last: @people.size == 1)}
      >
        "Leave this household"
      </button>
    </div>
  </main>
}

// These are given their household before they ask, since the screen may be another's by the answer.
fn leave(household_id: Text, is_last: Bool) {
  detail = if is_last {
    "You're the last one here, so its plan will be deleted."
  } else {
    "If your dinner tonight has a dish or a claim, it will go to the organizer with both. Otherwise it will be freed. Your later nights will be freed, and anyone who claimed from them will be short."
  }

  if await dialog.confirm(
    "Leave this household?",
    detail: detail,
    accept: "Leave",
    is_destructive: true,
  ) {
    await Server.housemates.leave(household_id, deletes_plan: is_last)
    router.replace("/")
  }
}

fn make_organizer(household_id: Text, person: Person) {
  detail = "You'll be an ordinary housemate, and only they can give the role back."
  if await dialog.confirm(
    "Make {person.name} the organizer?",
    detail: detail,
    accept: "Hand over",
  ) {
    await Server.housemates.make_organizer(household_id, person.id)
  }
}

fn remove(household_id: Text, person: Person) {
  detail = "If their dinner tonight has a dish or a claim, it will go to you, the organizer, with both. Otherwise it will be freed. Their later nights will be freed, and anyone who claimed from them will be short."
  accept: Text = "Remove {person.name}"
  if await dialog.confirm("{accept}?", detail: detail, accept: accept, is_destructive: true) {
    await Server.housemates.remove(household_id, person.id)
  }
}

view PersonRow(household_id: Str, person: Person, has_options: Bool) {
  <li>
    <Avatar name={person.name}/>
    <div class="person">
      {person.name} if person.is_me { " (you)" }
    </div>
    if person.is_organizer { <span class="badge primary">"Organizer"</span> }
    if has_options {
      <menus.Menu class="ghost icon" aria-label="Options for {person.name}">
        view label() { <Icon name={icons.ellipsis}/> }
        <menus.MenuItem on.click={await make_organizer(household_id, person)}>
          "Make organizer"
        </menus.MenuItem>
        <menus.MenuItem on.click={await remove(household_id, person)}>
          "Remove from household"
        </menus.MenuItem>
      </menus.Menu>
    }
  </li>
}

view SettingsForm(household_id: Str, settings: Settings) {
  var draft = Draft.of(settings)
  live zones = Server.households.zones()

  <form
    class="card"
    edits={edit @draft}
    key={household_id}
    on.submit={
      await Server.households.change(household_id, form)
      toasts.show("Saved", kind: :success)
    }
  >
    <h2>"Settings"</h2>
    <Field label="Household name" value={edit @draft.name} required/>
    <label>
      "Time zone"
      <select value={edit @draft.zone}>
        for zone in @zones else [settings.zone] {
          <option value={zone}>{zone_option(zone).label}</option>
        }
      </select>
      <small>"A night is over at midnight here."</small>
    </label>
    <footer><button>"Save"</button></footer>
  </form>
}
