// What's in the freezer.
import calls { Seen }
import fields
import extra/data_table { Query }
import widgets/dialog
import ../../share/days { Day }
import ../../share/dinner { freezer_days }
import ../../share/plan { Plan, use_by, warning_of }
import ../../share/taking_out { TakingOut }
import ../../src/freezer
import ./freezer_buttons { PutBack, TakeOut }
import ./layout { Shell }
import ./wording

data BatchRow {
  day: Day,
  name: Text,
  note: Text,
  cooked: Text,
  use_by: Text,
  left: Int,
  unclaimed: Int,
}

BatchRow is fields.Fields

fn row_of(plan: Plan, day: Day, today: Day) -> BatchRow {
  details = plan.dish(day)?.details else panic("a batch has a dish")
  BatchRow {
    day,
    name: details.name,
    note: details.note,
    cooked: days.in_full(day),
    use_by: days.in_full(use_by(day)),
    left: plan.in_freezer(day, today),
    unclaimed: plan.unclaimed_in_batch(day),
  }
}

data Question { household_id: Text, dish_name: Text, asked: TakingOut }

view FreezerScreen() at "/freezer" in Shell {
  live contents = await Server.freezer.contents()
  live plan = @contents.plan
  live today = @contents.today
  live rows = @plan.stocked_batches(@today).map(day => row_of(@plan, day, @today))
  live columns = [
    data_table.column("name", "Dish", sortable: false),
    data_table.column("cooked", "Cooked", sortable: false),
    data_table.column("use_by", "Use by", sortable: false),
    data_table.column("left", "Left", sortable: false, numeric: true),
    data_table.column("unclaimed", "Unclaimed", sortable: false, numeric: true),
    data_table.column("claims", "Claimed by", sortable: false, has_data: false),
    data_table.actions_column("Move portions", width: 170),
  ]

  // A night has at most one batch, so one page holds all that are in date.
  live table = data_table.table(@rows, row => "{row.day}", @columns, Query { page_size: 100 })

  // The screen asks, since a row's own question would go if someone else emptied its batch, and
  // then the server couldn't say what had happened.
  var question: Question? = none

  task ask {
    restart on @question

    Question { household_id, dish_name, asked } = @question else return
    is_sure = await dialog.confirm(
      "Take out {wording.portions(asked.portions)} of {dish_name} for good?",
      detail: warning_of(asked.losses),
      accept: "Take out",
      is_destructive: true,
    )

    if is_sure { take_out(household_id, asked) }
    @question = none
  }

  <title>"Freezer"</title>
  <main class="flow">
    <hgroup>
      <h1>"Freezer"</h1>
      <p>
        "Frozen portions keep for {freezer_days} days from their dish's night. To claim some, open your night in the week."
      </p>
    </hgroup>
    if @rows.is_empty() {
      <p class="empty">
        "The freezer is empty. You can freeze a dish's unclaimed portions once it's cooked, from its night in the week."
      </p>
    } else {
      <data_table.Table table={@table} label="Batches">
        view cell(row, field) {
          match field {
            "name" => {
              <div class="batch">
                <strong>{row.name}</strong>
                if not row.note.is_blank() { <p class="muted">{row.note}</p> }
              </div>
            }
            "claims" => <Claimants plan={@plan} day={row.day} today={@today}/>
            "actions" => {
              <div class="row batch-buttons">
                <PutBack
                  household_id={@contents.household_id}
                  plan={@plan}
                  day={row.day}
                  today={@today}
                />
                <TakeOut
                  plan={@plan}
                  day={row.day}
                  today={@today}
                  on.ask={@question = Question {
                    household_id: @contents.household_id,
                    dish_name: row.name,
                    asked: value,
                  }}
                />
              </div>
            }
            else => "{@table.cell_text(row, field)}"
          }
        }
      </data_table.Table>
    }
  </main>
}

action take_out(household_id: Text, asked: TakingOut) {
  queue if running

  // allow(unchecked-edit): `asked` is just what the question said, and no refresh changes it.
  await Server.freezer.take_out(household_id, Seen.of(asked))
}

view Claimants(plan: Plan, day: Day, today: Day) {
  live coming = plan.transfers_from(:frozen, day).filter(transfer => transfer.to >= today)

  <div class="claimants">
    if @coming.is_empty() { <p class="muted">"No coming dinner"</p> }
    for transfer in @coming key transfer.to {
      <p>
        <a href="/?night={days.date(transfer.to)}">{wording.dated_meal(plan, transfer.to)}</a>
        " "
        <span class="badge" class.danger={transfer.shortage is not none}>
          {wording.share_of(transfer)}
        </span>
      </p>
    }
  </div>
}
