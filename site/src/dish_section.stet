// A night's dish. Whoever may edit it gets a form, which shows what a change would do before it's
// saved.
import calls
import drafts
import editing { Draft }
import icons { Icon }
import widgets/dialog
import widgets/toasts
import ../../share/days { Day }
import ../../share/dinner { Details }
import ../../share/night { Night }
import ../../share/plan { in_reach }
import ../../share/pot { Portions, max_keeping_days }
import ../../src/dishes
import ../../src/weeks { Week }
import ./layout { Field }
import ./night_card { may }
import ./wording

// `on.preview` hears what's been typed and not saved, or none if there's nothing.
pub view DishSection(week: Week, day: Day, on.preview: Details?) {
  if week.plan.dish(day) is some(dish) {
    if may(week, :correct, day) {
      <DishEditor
        key={dish.id}
        week={week}
        day={day}
        dish_id={dish.id}
        saved={dish.details}
        on.preview={on.preview(value)}
      />
    } else {
      <hgroup>
        <h3 class="dish-name">{dish.details.name}</h3>
        if not dish.details.note.is_blank() { <p>{dish.details.note}</p> }
      </hgroup>
    }
  } else if may(week, :cook, day) {
    <NewDishForm household_id={week.household_id} day={day}/>
  }
}

view NewDishForm(household_id: Str, day: Day) {
  var draft = Draft<Details>.blank()

  <form
    edits={edit @draft}
    key={(household_id, day)}
    on.submit={await Server.dishes.add(household_id, days.date(day), form)}
  >
    <DishFields day={day} draft={edit @draft}/>
    <drafts.Autosave name="new dish on {days.date(day)} in {household_id}"/>
    <button class="primary">"Add dish"</button>
  </form>
}

view DishEditor(week: Week, day: Day, dish_id: Str, saved: Details, on.preview: Details?) {
  var draft = Draft.of(saved)
  live unsaved = if @draft.value() == saved { none } else { @draft.value() }
  live decision = calls.deciding_on(Night(week.plan, day))

  task show_preview {
    restart on @unsaved

    on.preview(@unsaved)
  }

  fn call_off() {
    if week.plan.call_off_refusal(day) is some(reason) { fail calls.invalid(reason) }
    detail = wording.loss_of_dish(week.plan, day)
    if await dialog.confirm(
      "Call off {saved.name}?",
      detail: detail,
      accept: "Call it off",
      is_destructive: true,
    ) {
      await Server.dishes.call_off(week.household_id, @decision.seen)
    }
  }

  <form
    edits={edit @draft}
    key={dish_id}
    on.submit={
      await Server.dishes.change(week.household_id, days.date(day), dish_id, form)
      toasts.show("Dish saved", kind: :success, duration: 2s)
    }
  >
    <DishFields day={day} draft={edit @draft}/>
    <drafts.Autosave name="dish {dish_id}"/>
    if @unsaved is some(typed) { <Effects week={week} day={day} typed={typed}/> }
    <div class="row">
      <button class.primary={@unsaved is not none}>"Save dish"</button>
      if @draft.value() != saved {
        <button type="button" class="ghost" on.click={form.reset()}>"Undo changes"</button>
      } else if may(week, :cook, day) {
        <button type="button" class="ghost end" on.click={await call_off()}>
          "Call off this dish"
        </button>
      }
    </div>
  </form>
}

view DishFields(day: Day, edit draft: Draft<Details>) {
  fn add_spare(step: Int) {
    if Portions.of((@draft.spare.value() else 0) + step) is some(spare) { @draft.spare.set(spare) }
  }

  <Field label="Dish" value={edit @draft.name} placeholder="Roast chicken" required/>
  <div class="amounts">
    <div>
      <label for="spare">"Spare portions"</label>
      <fieldset class="stepper">
        <button type="button" class="icon" aria-label="One fewer" on.click={add_spare(-1)}>
          <Icon name={icons.minus}/>
        </button>
        <input id="spare" inputmode="numeric" value={edit @draft.spare} required/>
        <button type="button" class="icon" aria-label="One more" on.click={add_spare(1)}>
          <Icon name={icons.plus}/>
        </button>
      </fieldset>
    </div>
    <label>
      "They keep for"
      <select value={edit @draft.keeps}>
        for count in 1..=max_keeping_days {
          <option value="{count}">
            "{count.with_noun("day", "days")}, to {days.weekday(day + count)}"
          </option>
        }
      </select>
    </label>
  </div>
  <Field
    label="Note for later cooks"
    value={edit @draft.note}
    placeholder="Blue tub, top shelf. Has nuts."
  />
}

view Effects(week: Week, day: Day, typed: Details) {
  live refusal = week.plan.edit_refusal(day, typed, week.today)
  live after = if @refusal is none {
    week.plan.with_details(day, typed, week.today)
  } else {
    week.plan
  }

  live effects = week.plan.effects(@after, in_reach(:fresh, day))
  live unclaimed = @after.pot(day).unclaimed()

  <div
    class="effects"
    class.harmful={@refusal is not none or @effects.any(effect => effect.is_loss())}
    role="status"
  >
    if @refusal is some(reason) {
      <strong>"This can't be saved"</strong>
      <p>{reason}</p>
    } else {
      <strong>"If you save this"</strong>
      if @effects.is_empty() { <p>"No other dinner gains or loses a portion."</p> }
      for effect in @effects {
        <p>
          {wording.meal(week.plan, effect.day)}
          if effect.is_short == 0 {
            " will have all it needs."
          } else {
            " will be {wording.portions(effect.is_short)} short."
          }
        </p>
      }
      if @unclaimed > 0 { <p>"{wording.portions(@unclaimed)} will be unclaimed."</p> }
    }
  </div>
}
