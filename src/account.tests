import tasks
import test_tabs { css, open_tab }
import server/scenarios { anonymous, checkpoint }
import ./helpers/people {
  founder, joined, mailed_code, names_at_home, post_join, rename_to, three_housemates,
}
import ./helpers/tabs { sign_in_by_form }
import ./invitations
import ./main { play }
import ./news

test "signing in takes the right password, which its owner can change" with scenarios, test_tabs {
  play(() => {
    (_, tab) = (joined("ann"), open_tab("/"))
    sign_in_by_form(tab, "ann", "a-wrong-one")
    expect tab.is_visible("Those details don't match an account.")
    sign_in_by_form(tab, "ann", "a-password")
    tab.visit("/account")
    tab.type("Current password", "a-password")
    tab.type("New password", "another-password")
    tab.click("Change password")
    expect tab.is_visible("Your password has been changed.")
  })
}

test "nobody joins without the code that was mailed to their address" with scenarios {
  play(() => {
    since = checkpoint()
    _ = post_join("Ann", "ann", none)
    expect post_join("Bo", "bo", mailed_code("ann", since)).contains("That code is wrong")
    expect anonymous().send(Server.account.sign_in("bo@example.com", "a-password")) fails _
  })
}

test "a housemate changes their name, though not to another's, and old news keeps its words"
    with scenarios, test_tabs {
  play(() => {
    (ann, bo, cy) = three_housemates()
    rename_to(bo, "Bo K")
    tab = cy.open_tab("/account")
    tab.type("Your name", " BO K ")
    tab.click("Change name")
    expect tab.is_visible("Someone in this household already has that name. Choose another.")
    expect names_at_home(ann) == ["Ann", "Bo K", "Cy"]

    tab.type("Your name", "CY")
    tab.click("Change name")
    expect tab.texts(css(".account .wide-only")) == ["CY"]
    expect names_at_home(ann) == ["Ann", "Bo K", "CY"]
    expect ann.send(Server.news.latest()).map(item => item.headline) == ["Cy joined.", "Bo joined."]
  })
}

test "capitals and outer spaces don't count in any alphabet, but accents do" with scenarios {
  play(() => {
    (_, bo, cy) = three_housemates()
    rename_to(bo, "Zoë")
    for alike in ["ZOË", "Zoe\u{308}", "\u{a0}zoë\u{3000}"] {
      expect rename_to(cy, alike) fails e and e.message.contains("already has that name")
    }

    rename_to(cy, "Zoe")
  })
}

test "someone in another household, or in none, can have the same name" with scenarios {
  play(() => {
    _ = three_housemates()
    for stranger in [founder("Mal"), joined("Zed")] {
      rename_to(stranger, "Bo")
      expect stranger.send(Server.account.my_name()) == "Bo"
    }
  })
}

test "two housemates and a newcomer race for one name, and exactly one gets it" with scenarios {
  play(() => {
    simulate(only: [], () => {
      ((ann, bo, cy), sam) = (three_housemates(), joined("Sam"))
      rivals = [
        bo.new_call(Server.account.rename(Edit.of("Bo", "Sam"))),
        cy.new_call(Server.account.rename(Edit.of("Cy", "Sam"))),
        sam.new_call(Server.invitations.accept(ann.send(Server.invitations.code()))),
      ]

      replies = tasks.map_index(3, i => rivals[i].send())
      expect replies.count(reply => reply.status() == 200) == 1
      expect replies.count(reply => reply.contains("already has that name")) == 2
      expect names_at_home(ann).count(name => name == "Sam") == 1
    })
  })
}
