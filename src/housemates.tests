import calls { Edit }
import test_tabs { css }
import server/scenarios { TestClient, becomes_true, stored_rows }
import ./dishes { cook }
import ./households { Settings, founder }
import ./invitations { three_housemates }
import ./main { play }
import ./weeks { monday }

with scenarios

pub fn id_of(client: TestClient) -> Text {
  client.send(Server.housemates.list()).first_where(person => person.is_me)?.id
    else panic("not listed")
}

test "a housemate who is removed loses the plan, and can't use their old link" with test_tabs {
  play(() => {
    (ann, bo, _) = three_housemates()
    old_code = ann.send(Server.invitations.code())
    (tab, bos_tab) = (ann.open_tab("/household"), bo.open_tab("/"))
    expect tab.texts(css(".person")) == ["Ann (you)", "Bo", "Cy"]
    tab.click("Options for Bo")
    tab.click("Remove from household")
    tab.click("Remove Bo")
    expect tab.texts(css(".person")) == ["Ann (you)", "Cy"]
    expect becomes_true(5s, () => bos_tab.is_visible("Set up our plan"))
    expect bo.send(Server.invitations.accept(old_code)) fails e and e.kind is :not_found
  })
}

test "an organizer passes on their role before they leave" with test_tabs {
  play(() => {
    (ann, bo, _) = three_housemates()
    for leaving in [Server.housemates.leave(), Server.housemates.remove(id_of(ann))] {
      expect ann.send(leaving) fails e and e.message.contains("Make someone else the organizer")
    }

    tab = ann.open_tab("/household")
    tab.click("Options for Bo")
    tab.click("Make organizer")
    tab.click("Hand over")
    tab.click("Leave this household")
    tab.click("Leave")
    expect tab.is_visible("Set up our plan")
    expect bo.send(Server.housemates.list()).map(it => (it.name, it.is_organizer))
      == [("Bo", true), ("Cy", false)]
  })
}

test "the organizer renames the household" with test_tabs {
  play(() => {
    tab = founder("Ann").open_tab("/household")
    tab.type("Household name", "The Attic")
    tab.click("Save")
    expect tab.texts(css(".brand")) == ["The Attic"]
  })
}

test "a housemate isn't offered what's for the organizer, and is refused it" with test_tabs {
  play(() => {
    (_, bo, cy) = three_housemates()
    expect bo.open_tab("/household").texts(css("main button")) == ["Leave this household"]
    expect bo.send(Server.housemates.remove(id_of(cy))) fails e and e.kind is :forbidden
    expect bo.send(Server.housemates.make_organizer(id_of(bo))) fails e and e.kind is :forbidden
    was = Settings { name: "Ann's house", zone: "UTC" }
    renaming = Server.households.change(Edit.of(was, Settings { ..was, name: "Bo's" }))
    expect bo.send(renaming) fails e and e.kind is :forbidden
  })
}

test "a household is deleted when its last person leaves" {
  play(() => {
    ann = founder("Ann")
    cook(ann, monday, "Ann's house special")
    expect stored_rows().any(row => row.value.contains("Ann's house"))
    ann.send(Server.housemates.leave())
    expect not stored_rows().any(row => row.value.contains("Ann's house"))
  })
}

test "the code that someone joined with is forgotten when they go" {
  play(() => {
    (ann, bo, cy) = three_housemates()
    expect stored_rows("entry_codes").size == 2
    bo.send(Server.housemates.leave())
    ann.send(Server.housemates.remove(id_of(cy)))
    expect stored_rows("entry_codes").is_empty()
  })
}
