import test_tabs
import server/scenarios { anonymous, wait }
import ./helpers/dates { monday }
import ./helpers/people { founder, home_of, joined, set_zone }
import ./helpers/reading { week_of }
import ./main { play }
import ./nights

with scenarios

test "a newcomer sets up a household, whose name can't be blank" with test_tabs {
  play(() => {
    ann = joined("Ann")
    tab = ann.open_tab("/")
    tab.type("Household name", " ")
    tab.click("Set up our plan")
    expect tab.is_visible("Enter a name of up to 60 characters.")
    tab.type("Household name", "Elm Street")
    tab.type("Time zone", "America/New York")
    tab.click("Set up our plan")
    expect tab.is_visible("Elm Street")
    expect ann.send(Server.households.mine())?.settings
      == Settings { name: "Elm Street", zone: "America/New_York" }
  })
}

test "setting up takes an account, a real time zone, and no other household" {
  play(() => {
    expect anonymous().send(Server.households.set_up("Elm")) fails e and e.kind is :signed_out
    expect joined("Bo").send(Server.households.set_up("Elm", zone: "Mars")) fails e
      and e.message == "Choose a time zone from the list."
    expect founder("Ann").send(Server.households.set_up("Elm")) fails e
      and e.message.contains("already in a household")
  })
}

test "a new time zone can't bring back a dinner that has passed" {
  play(() => {
    ann = founder("Ann")
    ann.send(Server.nights.volunteer(home_of(ann), monday))

    // It's 09:00 on Tuesday here, and 23:00 on Monday in Honolulu.
    wait(24h)
    expect set_zone(ann, "Pacific/Honolulu") fails e
      and e.message == "Monday's dinner has passed, so wait until Monday is over in that time zone."
    wait(1h)
    set_zone(ann, "Pacific/Honolulu")
  })
}

test "a new time zone can bring back a night that nobody took" {
  play(() => {
    ann = founder("Ann")
    ann.send(Server.nights.volunteer(home_of(ann), monday))
    set_zone(ann, "Pacific/Honolulu")
    expect week_of(ann).today == monday.day_number() - 1
  })
}
