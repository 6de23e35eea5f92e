// Someone switches to another household, while a device of theirs still shows the old one.
import test_tabs { BrowserTab }
import server/scenarios { TestClient, stored_rows, wait }
import ./helpers/dates { friday, monday, thursday, tuesday, wednesday }
import ./helpers/people { founder, home_of, id_of, joined, names_at_home, new_housemate }
import ./helpers/planning { cook, free, freeze_some, use }
import ./helpers/reading { latest_news, short_by, week_of }
import ./helpers/tabs { press_and_reconnect }
import ./households
import ./housemates
import ./invitations
import ./main { play }
import ./nights
import ./weeks

with scenarios, test_tabs

const told_why = "You no longer live in that household, so nothing was changed."

fn ann_in_test() -> TestClient {
  ann = joined("Ann")
  ann.send(Server.households.set_up("Test"))
  ann
}

// How the device misses the switch. One that's `online` hears of each step as it happens.
type Device = offline | hidden | online

fn look_away(tab: BrowserTab, device: Device) {
  if device == :offline { tab.set_network(:offline) }
  if device == :hidden { tab.hide() }
}

fn start_afresh(ann: TestClient, name: households.HouseholdName) {
  ann.send(Server.housemates.leave(home_of(ann), deletes_plan: true))
  wait(5s)
  ann.send(Server.households.set_up(name))
  cook(ann, monday, "Roast", spare: 6)
  freeze_some(ann, monday, 3)
}

test "leaving an old household doesn't delete the new one, whatever it's called" {
  play(() => {
    (ann, device) = (ann_in_test(), each(Device.offline, Device.hidden, Device.online))
    tab = ann.open_tab("/household")
    tab.click("Leave this household")
    look_away(tab, device)
    start_afresh(ann, each("Elm Street", "Test"))
    before = week_of(ann)
    if device == :hidden { tab.show() }
    press_and_reconnect(tab, "Leave")
    expect ann.send(Server.weeks.around(none)) == before
    expect tab.is_visible(told_why)

    tab.visit("/household")
    for label in ["Leave this household", "Leave"] { tab.click(label) }
    expect tab.is_visible("Set up our plan")
  })
}

test "an old household's screen doesn't replace the new one's link, or take its night" {
  play(() => {
    ann = ann_in_test()
    is_link = each(true, false)
    tab = ann.open_tab(if is_link { "/household" } else { "/?night=2027-03-02" })
    tab.set_network(:offline)
    start_afresh(ann, "Elm Street")
    before = (week_of(ann), ann.send(Server.invitations.code()))
    if is_link { tab.click("Replace this link") }
    press_and_reconnect(tab, if is_link { "Replace it" } else { "I'll cook" })
    expect (week_of(ann), ann.send(Server.invitations.code())) == before
    expect tab.is_visible(told_why)
  })
}

test "someone who was removed doesn't leave their next household from the old one's screen" {
  play(() => {
    (ann, di) = (founder("Ann"), founder("Di"))
    bo = new_housemate(ann, "Bo")
    tab = bo.open_tab("/household")
    tab.set_network(:offline)
    ann.send(Server.housemates.remove(home_of(ann), id_of(bo)))
    bo.send(Server.invitations.accept(di.send(Server.invitations.code())))
    cook(bo, wednesday, "Tacos", spare: 2)
    cook(di, thursday, "Hash")
    use(di, wednesday, thursday, 2)
    before = latest_news(di)

    tab.click("Leave this household")
    press_and_reconnect(tab, "Leave")
    expect names_at_home(di) == ["Bo", "Di"] and short_by(di, [thursday]) == [0]
    expect latest_news(di) == before and tab.is_visible(told_why)
  })
}

// ## Every press

// Each way of changing a household but leaving it, with the buttons that it takes.
table Press   | address: Str         | buttons: Str {
  volunteer   | "/?night=2027-03-06" | "I'll cook"
  assign      | "/?night=2027-03-03" | "Change cook > Give it to Bo"
  free        | "/?night=2027-03-03" | "Change cook > Free this night > Free it"
  repeat      | "/?week=2027-03-08"  | "Same cooks as the week before"
  add_dish    | "/?night=2027-03-03" | "Add dish"
  edit_dish   | "/?night=2027-03-02" | "One more > Save dish"
  call_off    | "/?night=2027-03-02" | "Call off this dish > Call it off"
  ask         | "/?night=2027-03-03" | "Claim 1 of Roast"
  ask_frozen  | "/?night=2027-03-03" | "Claim 1 of frozen Roast"
  do_without  | "/?night=2027-03-05" | "Do without"
  move        | "/?night=2027-03-03" | "Move to another night > Move to Sunday 7 March"
  move_anyway | "/?night=2027-03-02" | "Move to another night > Move to Sunday 7 March > Move it"
  freeze      | "/"                  | "Freeze Roast from 1 March"
  put_back    | "/freezer"           | "Put back Roast from 1 March"
  take_out    | "/freezer"           | "Take out Roast from 1 March > Take out"
  settings    | "/household"         | "Save"
  new_link    | "/household"         | "Replace this link > Replace it"
  promote     | "/household"         | "Options for Bo > Make organizer > Hand over"
  remove      | "/household"         | "Options for Bo > Remove from household > Remove Bo"
}

// Both households are set up like this, so that a press for one would make sense in the other.
fn set_up_twin(ann: TestClient, bo: TestClient) {
  ann.send(Server.households.set_up("Test"))
  bo.send(Server.invitations.accept(ann.send(Server.invitations.code())))
  cook(ann, monday, "Roast", spare: 6)
  freeze_some(ann, monday, 3)
  for date in [tuesday, thursday] { cook(ann, date, "Pie", spare: 1) }
  for date in [wednesday, friday] { ann.send(Server.nights.volunteer(home_of(ann), date)) }
  for from in [tuesday, thursday] { use(ann, from, friday, 1) }
  free(ann, thursday)
}

fn switch_to_twin(ann: TestClient, bo: TestClient) {
  ann.send(Server.housemates.make_organizer(home_of(ann), id_of(new_housemate(ann, "Cy"))))
  for leaver in [ann, bo] { leaver.send(Server.housemates.leave(home_of(leaver))) }
  set_up_twin(ann, bo)
}

fn all_households() -> List<Text> {
  ["homes", "households", "invitations", "dinners", "news"].flat_map(
    name => stored_rows(name).map(row => row.value)
  )
}

// Does all but the last step, and returns that button.
fn begin(tab: BrowserTab, press: Press) -> Text {
  if press == :add_dish { tab.type("Dish", "Dal") }
  if press == :settings { tab.type("Household name", "The Attic") }
  var labels = press.buttons.split_text(" > ").map(label => Text(label))
  last = labels.pop() else panic("a press has a button")
  for label in labels { tab.click(label) }
  last
}

test "each press changes the household on its screen, or else nothing, and says why" {
  set_time_limit(5m)
  play(() => {
    (ann, bo) = (joined("Ann"), joined("Bo"))
    (press, has_switched) = (Press.all[each(0..Press.all.size)], each(false, true))
    set_up_twin(ann, bo)
    tab = ann.open_tab(press.address)
    last = begin(tab, press)
    tab.set_network(:offline)
    if has_switched { switch_to_twin(ann, bo) }

    before = all_households()
    press_and_reconnect(tab, last)
    expect (all_households() == before) == has_switched
    expect tab.is_visible(told_why) == has_switched
  })
}

test "a question that's still open when the page catches up doesn't reach the new household" {
  set_time_limit(2m)
  play(() => {
    (ann, bo) = (joined("Ann"), joined("Bo"))
    press: Press =
      each(:free, :call_off, :move, :move_anyway, :take_out, :new_link, :promote, :remove)
    set_up_twin(ann, bo)
    tab = ann.open_tab(press.address)
    last = begin(tab, press)
    tab.hide()
    switch_to_twin(ann, bo)

    before = all_households()
    tab.show()
    wait(2s)

    // A question about a dish goes when the dish does.
    if press == :call_off {
      expect tab.is_visible("This page changed before you could answer “Call off Pie?”")
    } else {
      tab.click(last)
      expect all_households() == before and tab.is_visible(told_why)
    }
  })
}

test "what was typed for an old household isn't offered to the new one" {
  play(() => {
    (ann, bo) = (joined("Ann"), joined("Bo"))
    (press, field, untouched) =
      each((Press.add_dish, "Dish", ""), (Press.settings, "Household name", "Test"))
    set_up_twin(ann, bo)
    tab = ann.open_tab(press.address)
    _ = begin(tab, press)
    tab.hide()
    switch_to_twin(ann, bo)
    tab.show()
    wait(2s)
    expect tab.value(field) == untouched
  })
}
