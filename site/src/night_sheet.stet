// The sheet that opens beside the week, with everything about one night.
import icons { Icon }
import widgets/dialog
import ../../share/days { Day }
import ../../share/dinner { Details }
import ../../src/weeks { Week }
import ./cook_section { CookSection }
import ./dish_section { DishSection }
import ./batch_section { BatchSection }
import ./leftovers_section { LeftoversSection }
import ./move_section { MoveSection }
import ./spare_section { SpareSection }

// `preview` is the week as it would be if the dish were saved as it's been typed.
pub view NightSheet(week: Week, preview: Week?, day: Day, on.preview: Details?, on.close) {
  <dialog.Sheet
    side={:right}
    class="night-sheet"
    aria-label={days.in_full(day)}
    on.close={on.close()}
  >
    <div class="sections weekday-{days.date(day).weekday()}">
      <div class="row">
        <h2>{days.in_full(day)}</h2>
        <button class="ghost icon end" aria-label="Close" on.click={on.close()}>
          <Icon name={icons.x}/>
        </button>
      </div>
      <CookSection week={week} day={day}/>
      <MoveSection week={week} day={day}/>
      <DishSection week={week} day={day} on.preview={on.preview(value)}/>
      <LeftoversSection week={week} kind={:fresh} day={day}/>
      <LeftoversSection week={week} kind={:frozen} day={day}/>
      <SpareSection week={preview else week} day={day}/>
      <BatchSection week={week} day={day}/>
    </div>
  </dialog.Sheet>
}
