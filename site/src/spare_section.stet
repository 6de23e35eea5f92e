// Where a dish's fresh portions go.
import ../../share/days { Day }
import ../../src/weeks { Week }
import ./portion_dots { PortionDots }
import ./wording

pub view SpareSection(week: Week, day: Day) {
  live pot = week.plan.pot(day)
  live transfers = week.plan.transfers_from(:fresh, day).filter(it => it.shortage != :called_off)

  if @pot.spare == 0 and @transfers.is_empty() { return }
  <section class="destinations">
    <h3 class="row">
      "Where its portions go" <span class="row end"><PortionDots pot={@pot}/></span>
    </h3>
    for transfer in @transfers key transfer.to {
      <p>
        <span>"{wording.meal(week.plan, transfer.to)} "</span>
        <span class="badge" class.danger={transfer.shortage is not none}>
          {wording.share_of(transfer)}
        </span>
      </p>
    }
    if @pot.unclaimed() > 0 {
      <p><span>"Nobody will eat "</span> <span class="badge warning">"{@pot.unclaimed()}"</span></p>
    }
  </section>
}
