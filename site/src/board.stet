// The drawing of a week, which has a row for each night.
import ../../share/days { Day }
import ../../src/weeks { Week }
import ./night_card { NightCard }

pub view Board(week: Week, open_day: Day?) {
  <div class="board">
    <ol aria-label="Dinners">
      for day in week.monday..week.monday + 7 {
        <li><NightCard week={week} day={day} is_open={open_day == day}/></li>
      }
    </ol>
  </div>
}
