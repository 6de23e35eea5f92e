import tasks
import test_tabs { css, open_tab }
import server/scenarios { TestClient, wait }
import ./helpers/people {
  founder, home_of, joined, joined_as, names_at_home, new_housemate, three_housemates,
}
import ./helpers/reading { week_of }
import ./helpers/set_ups { soup_week }
import ./helpers/tabs { join_by_form }
import ./households
import ./main { play }
import ./news
import ./weeks

with scenarios

test "a visitor opens the organizer's link, makes an account and joins" with test_tabs {
  play(() => {
    link = founder("Ann").open_tab("/household").value("Link to join")
    tab = open_tab("/join#{link.cut_text("/join#").1 else ""}")
    join_by_form(tab, "Bo")
    tab.click("Join Ann's house")
    expect tab.address() == "/" and tab.texts(css(".brand")) == ["Ann's house"]
  })
}

test "a link stops working once it's replaced" with test_tabs {
  play(() => {
    (ann, bo) = (founder("Ann"), joined("Bo"))
    old_code = ann.send(Server.invitations.code())
    tab = ann.open_tab("/household")
    tab.click("Replace this link")
    tab.click("Replace it")
    expect bo.open_tab("/join#{old_code}").is_visible("That link no longer works")
    expect bo.send(Server.invitations.accept(old_code)) fails e and e.kind is :not_found
  })
}

test "only the organizer can see or replace the link" {
  play(() => {
    bo = new_housemate(founder("Ann"), "Bo")
    expect bo.send(Server.invitations.code()) fails e and e.kind is :forbidden
    expect bo.send(Server.invitations.replace_link(home_of(bo))) fails e and e.kind is :forbidden
  })
}

test "nobody joins a second household, or a full one" {
  play(() => {
    ann = founder("Ann")
    accepting = Server.invitations.accept(ann.send(Server.invitations.code()))
    expect founder("Mal").send(accepting) fails e and e.message.contains("already in a household")
    for number in 2..=20 { _ = new_housemate(ann, "lodger{number}") }
    expect joined("Zed").send(accepting) fails e and e.message == "That household is full."
  })
}

// ## One's own link

const already_home = "You already live at Ann's house."
const leave_first = "You're already in a household. Leave that one first."

// The plan, the people, the link and the news.
fn all_of_household(ann: TestClient) -> (weeks.Week, Text, List<news.Item>) {
  (week_of(ann), ann.send(Server.invitations.code()), ann.send(Server.news.latest()))
}

test "a housemate who opens their own link is offered the week, and not told to leave"
    with test_tabs {
  play(() => {
    (ann, bo, _) = soup_week()
    (before, code) = (all_of_household(ann), ann.send(Server.invitations.code()))
    tab = bo.open_tab("/join#{code}")
    expect tab.is_visible(already_home) and not tab.is_visible("Join Ann's house")
    tab.click("Go to this week")
    expect tab.is_visible("Tacos")

    dis_tab = founder("Di").open_tab("/join#{code}")
    dis_tab.click("Join Ann's house")
    expect dis_tab.is_visible(leave_first) and all_of_household(ann) == before
  })
}

test "someone who presses Join after joining elsewhere is told that they live there"
    with test_tabs {
  play(() => {
    (ann, bo) = (founder("Ann"), joined("Bo"))
    code = ann.send(Server.invitations.code())
    tab = bo.open_tab("/join#{code}")
    tab.set_network(:offline)
    bo.send(Server.invitations.accept(code))
    before = all_of_household(ann)
    tab.click("Join Ann's house")
    tab.set_network(:ok)
    wait(10s)
    expect tab.is_visible(already_home) and not tab.is_visible(leave_first)
    expect tab.is_visible("Go to this week") and all_of_household(ann) == before
  })
}

type Opener = organizer | housemate | neighbor

test "only someone from another household is told to leave theirs, and only by a link that works"
    with test_tabs {
  set_time_limit(2m)
  play(() => {
    ann = founder("Ann")
    opener: Opener = each(:organizer, :housemate, :neighbor)
    client = match opener {
      :organizer => copy ann
      :housemate => new_housemate(ann, "Bo")
      :neighbor => joined("Di")
    }

    // It has the same name, but is another household.
    if opener == :neighbor { client.send(Server.households.set_up("Ann's house")) }
    code = ann.send(Server.invitations.code())
    link = each("works", "is full", "has ended")
    if link == "has ended" { ann.send(Server.invitations.replace_link(home_of(ann))) }
    if link == "is full" {
      for number in names_at_home(ann).size..20 { _ = new_housemate(ann, "lodger{number}") }
    }

    (heading, refusal) = if link == "has ended" {
      ("That link no longer works", "That link no longer works. Ask your housemates for a new one.")
    } else if opener == :neighbor {
      ("There's a seat for you", leave_first)
    } else {
      ("There's no need to join", already_home)
    }

    before = all_of_household(ann)
    expect client.send(Server.invitations.accept(code, name: "Zed")) fails e
      and e.message == refusal
    expect all_of_household(ann) == before
    expect client.open_tab("/join#{code}").texts(css("h1")) == [heading]
  })
}

// ## Names

test "two people of one name accept a link at once, and just one joins" {
  play(() => {
    simulate(only: [], () => {
      ann = founder("Ann")
      accepting = Server.invitations.accept(ann.send(Server.invitations.code()))
      sams = ["sam1", "sam2"].map(mailbox => joined_as("Sam", mailbox))

      replies = tasks.map_index(2, i => sams[i].post_call(accepting))
      expect names_at_home(ann) == ["Ann", "Sam"]
      expect replies.count(reply => reply.status() == 200) == 1
      expect replies.count(reply => reply.contains("already has that name. Choose another.")) == 1
    })
  })
}

const asking_for_name = "Someone there has the same name as you, so choose another."

test "someone whose name is taken is asked for another, and joins under that" with test_tabs {
  play(() => {
    ann = three_housemates().0
    tab = joined_as("bo", "bo2").open_tab("/join#{ann.send(Server.invitations.code())}")
    expect tab.is_visible(asking_for_name)
    tab.type("Your name", " CY ")
    tab.click("Join Ann's house")
    expect tab.is_visible("Someone in this household already has that name. Choose another.")
    expect tab.texts(css(".account .wide-only")) == ["bo"]

    tab.type("Your name", "Bo K")
    tab.click("Join Ann's house")
    expect tab.address() == "/" and tab.is_visible("Bo K joined.")
    expect names_at_home(ann) == ["Ann", "Bo", "Bo K", "Cy"]
  })
}

test "someone whose name is taken while the invitation is open is asked for another"
    with test_tabs {
  play(() => {
    ann = founder("Ann")
    tab = joined_as("Sam", "sam2").open_tab("/join#{ann.send(Server.invitations.code())}")
    expect not tab.is_visible("Your name")
    tab.set_network(:offline)
    _ = new_housemate(ann, "Sam")
    tab.set_network(:ok)
    tab.click("Join Ann's house")
    expect tab.is_visible(asking_for_name)
    tab.type("Your name", "Sam B")
    tab.click("Join Ann's house")
    expect names_at_home(ann) == ["Ann", "Sam", "Sam B"]
  })
}

test "someone who couldn't join anyway isn't told that their name is taken" {
  play(() => {
    (ann, other) = (founder("Ann"), joined_as("Ann", "ann2"))
    link = ann.send(Server.invitations.code())
    expect other.send(Server.invitations.needs_another_name(link))
    match each("old link", "housed", "full") {
      "old link" => ann.send(Server.invitations.replace_link(home_of(ann)))
      "housed" => other.send(Server.households.set_up("Oak"))
      else => for number in 2..=20 { _ = new_housemate(ann, "lodger{number}") }
    }

    expect not other.send(Server.invitations.needs_another_name(link))
    expect other.send(Server.invitations.accept(link)) fails e and e.field is none
  })
}
