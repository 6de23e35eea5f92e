// The drawing of a week, which has a row for each night and arrows between them.
import ../../share/days { Day }
import ../../src/weeks { Week }
import ./arrows { Arrows, Legend }
import ./diagram { Diagram }
import ./freezer_card { FreezerCard }
import ./night_card { NightCard }

pub view Board(week: Week, diagram: Diagram, open_day: Day?) {
  live most_ports = diagram.rows.map(day => diagram.ports(day).size).max() else 0

  <div class="stack">
    <div class="board">
      <ol aria-label="Dinners" style.--ports={@most_ports}>
        for day in diagram.rows {
          <li>
            if diagram.is_freezer(day) {
              <FreezerCard diagram={diagram}/>
            } else {
              <NightCard week={week} day={day} is_open={open_day == day}/>
            }
          </li>
        }
      </ol>
      if not diagram.streams.is_empty() { <Arrows diagram={diagram}/> }
    </div>
    if not diagram.streams.is_empty() { <Legend/> }
  </div>
}
