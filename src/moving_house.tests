// Someone moves to another household, while a device of theirs still shows the old one.
import test_tabs { BrowserTab, css }
import server/scenarios { TestClient, wait }
import ./account { joined }
import ./claims { use }
import ./dishes { cook }
import ./freezer { freeze_some, latest_news, short_by }
import ./households { founder }
import ./housemates { id_of, names_at_home }
import ./invitations { moved_in }
import ./main { play }
import ./weeks { monday, thursday, tuesday, wednesday, week_of }

with scenarios, test_tabs

const told_why = "You no longer live in that household, so nothing was changed."

fn ann_in_test() -> TestClient {
  ann = joined("Ann")
  ann.send(Server.households.set_up("Test"))
  ann
}

// How the device misses the move. One that's `online` hears of each step as it happens.
type Device = offline | hidden | online

fn look_away(tab: BrowserTab, device: Device) {
  if device == :offline { tab.set_network(:offline) }
  if device == :hidden { tab.hide() }
}

// Presses a button once the person is back at the device, and before it's online again.
fn come_back_to(tab: BrowserTab, device: Device, label: Str) {
  if device == :hidden { tab.show() }
  wait(2s)
  tab.click(label)
  tab.set_network(:ok)
  wait(10s)
}

fn start_afresh(ann: TestClient, name: households.HouseholdName) {
  ann.send(Server.housemates.leave(deletes_plan: true))
  wait(5s)
  ann.send(Server.households.set_up(name))
  cook(ann, monday, "Roast", spare: 6)
  freeze_some(ann, monday, 3)
}

test "leaving an old household doesn't delete the new one, whatever it's called" {
  play(() => {
    (ann, device) = (ann_in_test(), each(Device.offline, Device.hidden, Device.online))
    tab = ann.open_tab("/household")
    tab.click("Leave this household")
    look_away(tab, device)
    start_afresh(ann, each("Elm Street", "Test"))
    before = week_of(ann)
    come_back_to(tab, device, "Leave")
    expect ann.send(Server.weeks.around(none)) == before
    expect tab.is_visible(told_why)

    tab.visit("/household")
    for label in ["Leave this household", "Leave"] { tab.click(label) }
    expect tab.is_visible("Set up our plan")
  })
}

test "an old household's screen doesn't replace the new one's link, or take its night" {
  play(() => {
    ann = ann_in_test()
    is_link = each(true, false)
    tab = ann.open_tab(if is_link { "/household" } else { "/?night=2027-03-02" })
    tab.set_network(:offline)
    start_afresh(ann, "Elm Street")
    before = (week_of(ann), ann.send(Server.invitations.code()))
    if is_link { tab.click("Replace this link") }
    come_back_to(tab, :offline, if is_link { "Replace it" } else { "I'll cook" })
    expect (week_of(ann), ann.send(Server.invitations.code())) == before
    expect tab.is_visible(told_why)
  })
}

test "someone who was removed doesn't leave their next household from the old one's screen" {
  play(() => {
    (ann, di) = (founder("Ann"), founder("Di"))
    bo = moved_in(ann, "Bo")
    tab = bo.open_tab("/household")
    tab.set_network(:offline)
    ann.send(Server.housemates.remove(id_of(bo)))
    bo.send(Server.invitations.accept(di.send(Server.invitations.code())))
    cook(bo, wednesday, "Tacos", spare: 2)
    cook(di, thursday, "Hash")
    use(di, wednesday, thursday, 2)
    before = latest_news(di)

    tab.click("Leave this household")
    come_back_to(tab, :offline, "Leave")
    expect names_at_home(di) == ["Bo", "Di"] and short_by(di, [thursday]) == [0]
    expect latest_news(di) == before and tab.is_visible(told_why)
  })
}
