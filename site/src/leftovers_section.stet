// The earlier dishes that a dinner has claimed from, and those that its cook still could.
import calls
import ../../share/days { Day }
import ../../share/offer { Offer }
import ../../share/plan { Transfer }
import ../../share/pot { Portions, max_keeping_days }
import ../../src/claims
import ../../src/weeks { Week }
import ./night_card { may }
import ./wording

pub view LeftoversSection(week: Week, day: Day) {
  // Someone who is thinking of taking a free night sees what they would have to work with.
  live shows_offers = may(week, :cook, day) or may(week, :volunteer, day)
  live transfers = week.plan.transfers_to(day)
  live called_off = @transfers.filter(transfer => transfer.shortage == :called_off)
  live standing = @transfers.filter(transfer => transfer.shortage != :called_off)
  live sources = days.run(day - max_keeping_days, max_keeping_days).filter(from => {
    source = week.plan.pot(from)
    is_on_offer = @shows_offers and source.spare > 0 and source.is_good_at(day - from)
    is_on_offer or @standing.any(transfer => transfer.from == from)
  })

  if @shows_offers or not @transfers.is_empty() {
    <section>
      <h3>"Leftovers for this dinner"</h3>
      for transfer in @called_off key transfer.from { <CalledOff week={week} transfer={transfer}/> }
      for from in @sources {
        <Source
          week={week}
          from={from}
          to={day}
          transfer={@standing.first_where(it => it.from == from)}
        />
      }
      if @shows_offers and @sources.is_empty() {
        <p class="muted">"No earlier dish has portions that keep until {days.weekday(day)}."</p>
      }
    </section>
  }
}

view Source(week: Week, from: Day, to: Day, transfer: Transfer?) {
  live offer = Offer(week.plan, from, to)
  live decision = calls.deciding_on(@offer)
  live source = week.plan.pot(from)

  fn set_claim(count: Int) {
    await Server.claims.set(@decision.seen, Portions.of(count) else return)
  }

  details = week.plan.dish(from)?.details else return

  <div class="source weekday-{days.date(from).weekday()}">
    <h4>{details.name}</h4>
    <p class="muted">
      "From {days.weekday(from)}, with {@source.unclaimed()} of {@source.spare} unclaimed"
    </p>
    if not details.note.is_blank() { <p class="note">{details.note}</p> }
    if transfer is some(held) {
      if held.claimed_as != details.name {
        <p class="warning">"This was “{held.claimed_as}” when it was claimed."</p>
      }
      <p class="outcome" class.short={held.shortage is not none}>
        {wording.outcome(week.plan, held)}
      </p>
    }
    if may(week, :cook, to) {
      most = min(@source.claim_limit(to - from), pot.max_portions)
      if most == 0 { return }
      <div class="amounts" role="group" aria-label="Portions of {details.name}">
        <span>"Claim"</span>
        for count in 0..=most {
          <button
            class="small"
            aria-label="Claim {count} of {details.name}"
            aria-pressed={count == @offer.claimed}
            on.click={await set_claim(count)}
          >
            "{count}"
          </button>
        }
        if transfer is some(held) and held.shortage is not none {
          <button class="small" on.click={await set_claim(held.served)}>
            if held.served == 0 { "Do without" } else { "Make do with {held.served}" }
          </button>
        }
      </div>
    }
  </div>
}

view CalledOff(week: Week, transfer: Transfer) {
  live decision = calls.deciding_on(Offer(week.plan, transfer.from, transfer.to))

  <div class="source called-off">
    <h4><del>{transfer.dish_name}</del></h4>
    <p class="outcome short">{wording.outcome(week.plan, transfer)}</p>
    if may(week, :cook, transfer.to) {
      <div class="amounts">
        <button class="small" on.click={await Server.claims.set(@decision.seen, 0)}>
          "Do without"
        </button>
      </div>
    }
  </div>
}
