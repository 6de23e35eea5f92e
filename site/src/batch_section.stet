// Where a dish's frozen portions go, and the ways to freeze more or put some back.
import ../../share/days { Day }
import ../../share/plan { use_by }
import ../../src/weeks { Week }
import ./freezer_buttons { Freeze, PutBack }
import ./wording

pub view BatchSection(week: Week, day: Day) {
  live batch = week.plan.batch(day)
  live unclaimed = week.plan.unclaimed_in_batch(day)

  if @batch.frozen == 0 and week.plan.freezable(day, week.today) == 0 { return }
  <section class="batch">
    <h3>
      if @batch.frozen > 0 { "{wording.portions(@batch.frozen)} frozen" } else { "Freeze some" }
    </h3>
    <p class="muted">"Frozen, they're good until {days.in_full(use_by(day))}."</p>
    for transfer in week.plan.transfers_from(:frozen, day) key transfer.to {
      <p>
        <span>"{wording.dated_meal(week.plan, transfer.to)} "</span>
        <span class="badge" class.danger={transfer.shortage is not none}>
          {wording.share_of(transfer)}
        </span>
      </p>
    }
    if @batch.taken_out > 0 {
      <p><span>"Taken out "</span> <span class="badge">"{@batch.taken_out}"</span></p>
    }
    if @unclaimed > 0 {
      <p>
        <span>
          if week.today > use_by(day) { "Nobody ate " } else { "Unclaimed in the freezer " }
        </span>
        <span class="badge">"{@unclaimed}"</span>
      </p>
    }
    <div class="row">
      <Freeze household_id={week.household_id} plan={week.plan} day={day} today={week.today}/>
      <PutBack household_id={week.household_id} plan={week.plan} day={day} today={week.today}/>
    </div>
  </section>
}
