import calls { Edit }
import test_tabs { css }
import server/scenarios { TestClient, becomes_true, stored_rows, wait }
import ../share/dinner { Details, Dinner }
import ./dishes
import ./helpers/dates { friday, monday, tuesday, wednesday }
import ./helpers/people { founder, home_of, id_of, new_housemate, rename_to, three_housemates }
import ./helpers/planning { calling_off, claiming, cook, editing, freeing, use }
import ./helpers/reading { dish_on, seen_night, week_of }
import ./helpers/set_ups { roast_week, taco_week }
import ./households { Settings }
import ./invitations
import ./main { play }
import ./news
import ./nights
import ./weeks

with scenarios

test "a housemate who is removed loses the plan, and can't use their old link" with test_tabs {
  play(() => {
    (ann, bo, _) = three_housemates()
    old_code = ann.send(Server.invitations.code())
    (tab, bos_tab) = (ann.open_tab("/household"), bo.open_tab("/"))
    expect tab.texts(css(".person")) == ["Ann (you)", "Bo", "Cy"]
    tab.click("Options for Bo")
    tab.click("Remove from household")
    tab.click("Remove Bo")
    expect tab.texts(css(".person")) == ["Ann (you)", "Cy"]
    expect becomes_true(5s, () => bos_tab.is_visible("Set up our plan"))
    expect bo.send(Server.invitations.accept(old_code)) fails e and e.kind is :not_found
  })
}

type Fate = stays | leaves | is_removed | starts_afresh

// The access test finds no ids for its leavers to try.
test "the calls that a housemate's page could send stop working once they've gone" {
  play(() => {
    (ann, bo, cy) = roast_week()
    cook(bo, wednesday, "Hash")
    bo.send(Server.nights.volunteer(home_of(bo), friday))

    // Tuesday has passed, so it stays Bo's.
    wait(48h)
    (tacos, night) = (dish_on(bo, tuesday).details, seen_night(bo, wednesday))
    call = each(
      bo.new_call(editing(bo, tuesday, Details { name: "Toast" })),
      bo.new_call(Server.dishes.add(home_of(bo), friday, tacos)),
      bo.new_call(calling_off(bo, wednesday)),
      bo.new_call(claiming(bo, monday, wednesday, 1)),
      bo.new_call(Server.nights.assign(home_of(bo), night, id_of(cy))),
      bo.new_call(freeing(bo, wednesday)),
    )

    fate: Fate = each(:stays, :leaves, :is_removed, :starts_afresh)
    if fate is :leaves | :starts_afresh { bo.send(Server.housemates.leave(home_of(bo))) }
    if fate == :is_removed { ann.send(Server.housemates.remove(home_of(ann), id_of(bo))) }
    if fate == :starts_afresh { bo.send(Server.households.set_up("Bo's flat")) }

    before = week_of(ann).plan
    expect call.send().status() == if fate == :stays { 200 } else { 403 }
    expect (week_of(ann).plan != before) == (fate == :stays)
  })
}

test "an organizer passes on their role before they leave" with test_tabs {
  play(() => {
    (ann, bo, _) = three_housemates()
    for leaving in [
      Server.housemates.leave(home_of(ann)),
      Server.housemates.remove(home_of(ann), id_of(ann)),
    ] {
      expect ann.send(leaving) fails e and e.message.contains("Make someone else the organizer")
    }

    tab = ann.open_tab("/household")
    expect not tab.is_visible("Leave this household")
    tab.click("Options for Bo")
    tab.click("Make organizer")
    tab.click("Hand over")
    tab.click("Leave this household")
    tab.click("Leave")
    expect tab.is_visible("Set up our plan")
    expect bo.send(Server.housemates.list()).map(it => (it.name, it.is_organizer))
      == [("Bo", true), ("Cy", false)]
  })
}

test "the organizer renames the household" with test_tabs {
  play(() => {
    tab = founder("Ann").open_tab("/household")
    tab.type("Household name", "The Attic")
    tab.click("Save")
    expect tab.texts(css(".brand")) == ["The Attic"]
  })
}

test "a housemate isn't offered what's for the organizer, and is refused it" with test_tabs {
  play(() => {
    (_, bo, cy) = three_housemates()
    expect bo.open_tab("/household").texts(css("main button")) == ["Leave this household"]
    expect bo.send(Server.housemates.remove(home_of(bo), id_of(cy))) fails e
      and e.kind is :forbidden
    expect bo.send(Server.housemates.make_organizer(home_of(bo), id_of(bo))) fails e
      and e.kind is :forbidden
    was = Settings { name: "Ann's house", zone: "UTC" }
    renaming = Server.households.change(home_of(bo), Edit.of(was, Settings { ..was, name: "Bo's" }))
    expect bo.send(renaming) fails e and e.kind is :forbidden
  })
}

test "a household is deleted when its last person leaves" {
  play(() => {
    ann = founder("Ann")
    cook(ann, monday, "Ann's house special")
    expect stored_rows().any(row => row.value.contains("Ann's house"))
    ann.send(Server.housemates.leave(home_of(ann), deletes_plan: true))
    expect not stored_rows().any(row => row.value.contains("Ann's house"))
  })
}

test "the code that someone joined with is forgotten when they go" {
  play(() => {
    (ann, bo, cy) = three_housemates()
    expect stored_rows("entry_codes").size == 2
    bo.send(Server.housemates.leave(home_of(bo)))
    ann.send(Server.housemates.remove(home_of(ann), id_of(cy)))
    expect stored_rows("entry_codes").is_empty()
  })
}

// ## A leaver's nights

test "a leaver's dinner tonight goes to the organizer, whatever the hour" with test_tabs {
  play(() => {
    (ann, bo, _) = taco_week()
    tacos = week_of(ann).plan.dinners[tuesday.day_number()]
    if each(true, false) {
      wait(38h)  // until 23:00 on Tuesday
      bo.send(Server.housemates.leave(home_of(bo)))
    } else {
      wait(23h)  // until 08:00
      ann.send(Server.housemates.remove(home_of(ann), id_of(bo)))
    }

    expect week_of(ann).plan.dinners.get(tuesday.day_number())
      == Dinner { ..tacos, cook_id: id_of(ann) }
    tab = ann.open_tab("/")
    expect tab.count(css(".night.short")) == 0
    expect tab.texts(css(".uneaten p:not(.muted)"))
      == ["1 portion of Monday's Roast", "2 portions of Tuesday's Tacos"]
  })
}

test "a dish or a claim is enough to hand over tonight, and with neither it's freed" {
  play(() => {
    (ann, bo, _) = three_housemates()
    cook(ann, monday, "Roast", spare: 6)
    bo.send(Server.nights.volunteer(home_of(bo), tuesday))
    (has_dish, has_claim) = (each(true, false), each(true, false))
    if has_dish {
      bo.send(Server.dishes.add(home_of(bo), tuesday, Details { name: "Tacos" }))
    }

    if has_claim { use(bo, monday, tuesday, 2) }
    wait(24h)
    bo.send(Server.housemates.leave(home_of(bo)))

    cook_id = week_of(ann).plan.dinners.get(tuesday.day_number())?.cook_id
    headline = ann.send(Server.news.latest())[0].headline
    if has_dish or has_claim {
      expect cook_id == id_of(ann)
      expect headline
        == "Bo moved out, which gave Tuesday 2 March to Ann and freed their later nights."
    } else {
      expect cook_id is none and headline == "Bo moved out, which freed their nights."
    }
  })
}

test "the questions that confirm leaving and removing say what becomes of tonight" with test_tabs {
  play(() => {
    (ann, bo, _) = three_housemates()
    (tab, bos_tab) = (ann.open_tab("/household"), bo.open_tab("/household"))
    bos_tab.click("Leave this household")
    expect bos_tab.is_visible(
      "If your dinner tonight has a dish or a claim, it will go to the organizer with both. Otherwise it will be freed. Your later nights will be freed, and anyone who claimed from them will be short."
    )

    for label in ["Options for Bo", "Remove from household"] { tab.click(label) }
    expect tab.is_visible(
      "If their dinner tonight has a dish or a claim, it will go to you, the organizer, with both. Otherwise it will be freed. Their later nights will be freed, and anyone who claimed from them will be short."
    )
  })
}

test "a leaver's nights keep the name that they left with, until they rejoin" with test_tabs {
  play(() => {
    ((ann, bo, _), mal) = (roast_week(), founder("Mal"))
    bos_id = id_of(bo)
    rename_to(bo, "Bob")
    wait(48h)
    ann.send(Server.housemates.remove(home_of(ann), bos_id))
    if each(true, false) {
      bo.send(Server.invitations.accept(mal.send(Server.invitations.code()), name: "Rob"))
      bo.send(Server.housemates.leave(home_of(bo)))
    }

    rename_to(bo, "Ann")
    rename_to(bo, "Robert")
    expect ann.open_tab("/?night=2027-03-02").is_visible("Bob cooked")

    bo.send(Server.invitations.accept(ann.send(Server.invitations.code())))
    expect week_of(ann).cook_names[bos_id] == "Robert"
    bo.send(Server.housemates.leave(home_of(bo)))
    rename_to(bo, "Bert")
    expect week_of(ann).cook_names[bos_id] == "Robert"
  })
}

test "a deleted household forgets its leavers' names" {
  play(() => {
    (ann, bo, cy) = roast_week()
    wait(48h)
    for leaver in [bo, cy] { leaver.send(Server.housemates.leave(home_of(leaver))) }
    rename_to(bo, "Bob")
    expect stored_rows("former_names").size == 1
    ann.send(Server.housemates.leave(home_of(ann), deletes_plan: true))
    expect stored_rows("former_names").is_empty()
  })
}

// ## The last one to leave

const deletion_warning = "You're the last one here, so its plan will be deleted."
const now_last = "You're now the last one here, so leaving would delete the plan. You haven't left."

test "someone who becomes the last one here while they're confirming is told, and asked afresh"
    with test_tabs {
  play(() => {
    ann = founder("Ann")
    bo = new_housemate(ann, "Bo")
    cook(bo, tuesday, "Tacos")
    (tab, before) = (bo.open_tab("/household"), week_of(bo).plan)
    tab.click("Leave this household")

    // Bo's page hears of the changes one at a time, together, or not before he presses.
    tab.set_network(each(:ok, :offline))
    pause = each(0s, 5s)
    ann.send(Server.housemates.make_organizer(home_of(ann), id_of(bo)))
    wait(pause)
    ann.send(Server.housemates.leave(home_of(ann)))
    wait(pause)
    tab.set_network(:ok)
    tab.click("Leave")
    expect bo.send(Server.weeks.around(none))?.plan == before
    expect tab.is_visible(now_last)

    tab.click("Leave this household")
    expect tab.is_visible(deletion_warning)
    tab.click("Leave")
    expect tab.is_visible("Set up our plan") and stored_rows("households").is_empty()
  })
}

// Ann goes if she lives with Bo, and otherwise comes back as the organizer.
fn come_or_go(ann: TestClient, bo: TestClient) {
  if ann.send(Server.households.mine()) is none {
    ann.send(Server.invitations.accept(bo.send(Server.invitations.code())))
    bo.send(Server.housemates.make_organizer(home_of(bo), id_of(ann)))
  } else {
    ann.send(Server.housemates.make_organizer(home_of(ann), id_of(bo)))
    ann.send(Server.housemates.leave(home_of(ann)))
  }
}

test "leaving does what its question said or nothing, whoever comes and goes meanwhile"
    with test_tabs {
  play(() => {
    ann = founder("Ann")
    bo = new_housemate(ann, "Bo")
    tab = bo.open_tab("/household")
    for _ in 0..each(0..3) { come_or_go(ann, bo) }
    wait(5s)
    tab.click("Leave this household")
    was_warned = tab.is_visible(deletion_warning)

    tab.set_network(each(:offline, :ok))
    for _ in 0..each(0..3) { come_or_go(ann, bo) }
    wait(5s)
    is_alone = bo.send(Server.housemates.list()).size == 1
    tab.set_network(:ok)
    tab.click("Leave")
    expect stored_rows("households").is_empty() == (was_warned and is_alone)
    expect (bo.send(Server.households.mine()) is none) == (was_warned == is_alone)
    expect tab.screen().contains("You haven't left.") == (was_warned != is_alone)
  })
}
