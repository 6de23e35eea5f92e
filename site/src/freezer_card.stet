// The freezer's row in the week.
import icons { Icon }
import ./diagram { Diagram }
import ./wording

pub view FreezerCard(diagram: Diagram) {
  live passed_on = diagram.streams
    .filter(stream => diagram.is_freezer(stream.from))
    .sum(stream => stream.transfers.sum(transfer => transfer.served))
  live unclaimed = diagram.expiring.sum(batch => batch.unclaimed)

  <a class="freezer freezer-card" href="/freezer">
    <span class="flake"><Icon name={icons.snowflake}/></span>
    <span class="words">
      <strong>"The freezer"</strong>
      if @passed_on > 0 {
        <small>"{wording.portions(@passed_on)} for this week's dinners"</small>
      }
      if @unclaimed > 0 {
        <small class="waste">"{@unclaimed} unclaimed, with a use-by date this week"</small>
      }
    </span>
  </a>
}
