import test_tabs
import server/scenarios { TestClient, anonymous }
import ./account { joined }
import ./main { play }

with scenarios

// Returns someone who has just set up a household.
pub fn founder(name: Str, zone: Str = "UTC") -> TestClient {
  client = joined(name)
  client.send(Server.households.set_up("{name}'s house", zone: zone))
  client
}

test "a newcomer sets up a household, whose name can't be blank" with test_tabs {
  play(() => {
    ann = joined("Ann")
    tab = ann.open_tab("/")
    tab.type("Household name", " ")
    tab.click("Set up our plan")
    expect tab.is_visible("Enter a name of up to 60 characters.")
    tab.type("Household name", "Elm Street")
    tab.type("Time zone", "America/New York")
    tab.click("Set up our plan")
    expect tab.is_visible("Elm Street")
    expect ann.send(Server.households.mine())
      == Settings { name: "Elm Street", zone: "America/New_York" }
  })
}

test "setting up takes an account, a real time zone, and no other household" {
  play(() => {
    expect anonymous().send(Server.households.set_up("Elm")) fails e and e.kind is :signed_out
    expect joined("Bo").send(Server.households.set_up("Elm", zone: "Mars")) fails e
      and e.message == "Choose a time zone from the list."
    expect founder("Ann").send(Server.households.set_up("Elm")) fails e
      and e.message.contains("already in a household")
  })
}
