import test_tabs { BrowserTab, css }
import server/scenarios { TestClient }
import ./households { founder }
import ./main { play }

// A scene starts on Monday 1 March 2027, at 09:00 UTC.
pub fn march(number: time.Day) -> time.Date { time.Date { year: 2027, month: 3, day: number } }

pub const monday = march(1)
pub const tuesday = march(2)
pub const wednesday = march(3)
pub const thursday = march(4)
pub const friday = march(5)
pub const sunday = march(7)

pub fn week_of(client: TestClient, date: time.Date? = none) -> Week {
  client.send(Server.weeks.around(date)) else panic("they have no household")
}

pub fn open_night(tab: BrowserTab, date: time.Date) { tab.click(css("[data-date='{date}']")) }

test "today is the household's own" with scenarios {
  play(() => {
    expect week_of(founder("Ann")).today == monday.day_number()
    behind = week_of(founder("Kai", zone: "Pacific/Honolulu"))
    expect behind.today == monday.day_number() - 1 and behind.monday == monday.day_number() - 7
  })
}

test "there's no week at the ends of the calendar" with scenarios {
  play(() => {
    extreme = time.Date.parse(each("0000-01-01", "9999-12-31"))
    expect founder("Ann").send(Server.weeks.around(extreme)) fails e and e.kind is :not_found
  })
}
