// What someone sees until they're in a household.
import locale
import text_search
import widgets/combobox { Option, SearchableSelect }
import ../../src/households
import ./layout { Field }

pub view SetUp() {
  <main class="flow narrow">
    <hgroup>
      <h1>"Who do you eat with?"</h1>
      <p>"One of you sets up the plan, and sends the others a link to join it."</p>
    </hgroup>
    <form class="card" on.submit={await Server.households.set_up(form)}>
      <Field label="Household name" name="name" placeholder="12 Elm Street" required/>
      <ZoneField initial={locale.zone_name() else "UTC"}/>
      <button class="primary">"Set up our plan"</button>
    </form>
    <p class="muted">"Has a housemate done that already? Ask them for the link, and open it."</p>
  </main>
}

pub view ZoneField(initial: Str) {
  var typed = ""
  live zones = Server.households.zones()
  live matches = @zones.map(
    names => names.map(zone_option).filter(zone => text_search.contains(zone.label, @typed))
  )

  <div>
    <label>
      "Time zone"
      <SearchableSelect
        name="zone"
        options={@matches}
        initial={zone_option(initial)}
        on.search={@typed = value}
        required
      />
    </label>
  </div>
}

pub fn zone_option(name: Str) -> Option { Option { value: name, label: name.replace("_", " ") } }
