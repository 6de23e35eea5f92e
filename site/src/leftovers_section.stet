// The earlier dishes and the batches that a dinner has claimed from, and those that its cook still
// could.
import calls { Seen }
import ../../share/days { Day }
import ../../share/dinner { Details, Kind }
import ../../share/offer { Offer }
import ../../share/plan { Plan, Transfer, use_by }
import ../../share/pot { SomePortions }
import ../../src/claims
import ../../src/weeks { Week }
import ./night_card { may }
import ./wording

pub view LeftoversSection(week: Week, kind: Kind, day: Day) {
  // Someone who is thinking of taking a free night sees what they would have to work with.
  live shows_offers = may(week, :cook, day) or may(week, :volunteer, day)
  live offered = days.run(day - kind.reach, kind.reach)
    .filter(from => @shows_offers and is_on_offer(week, kind, from, day))

  live transfers = week.plan.transfers_to(kind, day)
  live standing = @transfers.filter(transfer => transfer.shortage != :called_off)
  live sources = with_claimed(@offered, @standing)

  // An empty freezer isn't worth a mention.
  live says_none = kind == :fresh and @shows_offers and @sources.is_empty()

  if @sources.is_empty() and @transfers.is_empty() and not @says_none { return }
  <section>
    <h3>
      match kind {
        :fresh => "Leftovers for this dinner"
        :frozen => "From the freezer"
      }
    </h3>
    <CalledOffClaims week={week} transfers={@transfers}/>
    for from in @sources {
      <Source
        week={week}
        kind={kind}
        from={from}
        to={day}
        transfer={@standing.first_where(it => it.from == from)}
      />
    }
    if @says_none {
      <p class="muted">"No earlier dish has portions that keep until {days.weekday(day)}."</p>
    }
  </section>
}

fn is_on_offer(week: Week, kind: Kind, from: Day, to: Day) -> Bool {
  match kind {
    :fresh => {
      source = week.plan.pot(from)
      source.spare > 0 and source.is_good_at(to - from)
    }
    :frozen => week.plan.in_freezer(from, week.today) > 0
  }
}

// A move may have taken a dish that's claimed out of the nights that are on offer.
fn with_claimed(offered: [Day], standing: [Transfer]) -> List<Day> {
  (standing.map(it => it.from).filter(from => not offered.has(from)) + offered).sorted()
}

view Source(week: Week, kind: Kind, from: Day, to: Day, transfer: Transfer?) {
  live offer = Offer(week.plan, kind, from, to)
  live decision = calls.deciding_on(@offer)

  details = week.plan.dish(from)?.details else return

  <div class="source weekday-{days.date(from).weekday()}" class.freezer={kind == :frozen}>
    <h4>{details.name}</h4>
    <p class="muted">{origin(week.plan, kind, from, to)}</p>
    <Remarks week={week} details={details} transfer={transfer}/>
    if may(week, :cook, to) {
      <Amounts
        name={kind.label(details.name)}
        claimed={@offer.claimed}
        limit={week.plan.claim_limit(kind, from, to)}
        transfer={transfer}
        on.choose={
          await Server.claims.set(week.household_id, week.plan.dish(to)?.id, @decision.seen, value)
        }
        on.drop={await do_without(week, @decision.seen, value)}
      />
    }
  </div>
}

// Says which night some portions are from, and how many are unclaimed if that's near enough to
// `to`.
fn origin(plan: Plan, kind: Kind, from: Day, to: Day) -> Text {
  is_near = from < to <= from + kind.reach
  match kind {
    :fresh if is_near => {
      source = plan.pot(from)
      "From {days.weekday(from)}, with {source.unclaimed()} of {source.spare} unclaimed"
    }
    :fresh => "From {days.in_full(from)}"
    :frozen => {
      left: Text = if is_near { ", with {plan.unclaimed_in_batch(from)} unclaimed" } else { "" }
      "From {days.day_and_month(from)}{left}. Use by {days.in_full(use_by(from))}."
    }
  }
}

// A dish's note, and what has become of this dinner's claim on it.
view Remarks(week: Week, details: Details, transfer: Transfer?) {
  if not details.note.is_blank() { <p class="note">{details.note}</p> }
  if transfer is some(held) {
    if held.claimed_as != details.name {
      <p class="warning">"This was “{held.claimed_as}” when it was claimed."</p>
    }
    <p class="outcome" class.short={held.shortage is not none}>
      {wording.outcome(week.plan, held, week.today)}
    </p>
  }
}

view Amounts(
  name: Str,
  claimed: Int,
  limit: Int,
  transfer: Transfer?,
  on.choose: SomePortions,
  on.drop: Transfer,
) {
  fn set_claim(count: Int) {
    if SomePortions.of(count) is some(portions) {
      await on.choose(portions)
    } else if transfer is some(held) {
      await on.drop(held)
    }
  }

  most = min(max(limit, claimed), pot.max_portions)

  if most == 0 { return }
  <div class="amounts" role="group" aria-label="Portions of {name}">
    <span>"Claim"</span>
    for count in 0..=most {
      <button
        class="small"
        aria-label="Claim {count} of {name}"
        aria-pressed={count == claimed}
        on.click={await set_claim(count)}
      >
        "{count}"
      </button>
    }
    if transfer is some(held) and held.shortage is not none {
      <button class="small" on.click={await set_claim(held.served)}>
        if held.served == 0 { "Do without" } else { "Make do with {held.served}" }
      </button>
    }
  </div>
}

fn do_without(week: Week, seen: Seen<Offer>, claimed: Transfer) {
  for_dish_id = week.plan.dish(claimed.to)?.id
  await Server.claims.drop(week.household_id, for_dish_id, seen, claimed.dish_id)
}

view CalledOffClaims(week: Week, transfers: [Transfer]) {
  live called_off = transfers.filter(it => it.shortage == :called_off)

  for i, transfer in @called_off key (i, transfer.dish_id) {
    <CalledOff week={week} transfer={transfer}/>
  }
}

view CalledOff(week: Week, transfer: Transfer) {
  live offer = Offer(week.plan, transfer.kind, transfer.from, transfer.to)
  live decision = calls.deciding_on(@offer)

  <div class="source called-off">
    <h4><del>{transfer.dish_name}</del></h4>
    <p class="outcome short">{wording.outcome(week.plan, transfer, week.today)}</p>
    if may(week, :cook, transfer.to) {
      <div class="amounts">
        <button class="small" on.click={await do_without(week, @decision.seen, transfer)}>
          "Do without"
        </button>
      </div>
    }
  </div>
}
