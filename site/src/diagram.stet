// Lays out the drawing of a week. Nights are rows, and beside them each dish's portions run down a
// lane as a stream, from which an arrow turns off to each dinner that has claimed some. The
// freezer is one more row, with one stream for all its batches.
import ../../share/days { Day }
import ../../share/dinner { freezer_days }
import ../../share/plan { Plan, Transfer }
import ../../share/pot { max_keeping_days }

// `last_day` is the last on which the portions are good. Lane 0 is the nearest to the rows.
pub data Stream {
  key from: Day,
  transfers: List<Transfer>,
  unclaimed: Int,
  last_day: Day,
  lane: Int = 0,
}

// `rows` has the week's seven days, and those of other weeks that it shares portions with.
// `expiring` has the batches whose use-by date is in this week, if any of them is unclaimed.
pub data Diagram { monday: Day, rows: List<Day>, streams: List<Stream>, expiring: List<Expiring> }

pub data Expiring { key from: Day, unclaimed: Int }

// The freezer's row goes above the rest, so it has the number of a day that's too early to be
// drawn.
fn freezer_row(monday: Day) -> Day { monday - max_keeping_days - 1 }

pub fn Diagram.is_freezer(self, row: Day) -> Bool { row == freezer_row(@monday) }

pub fn Diagram.new(plan: Plan, monday: Day) -> Diagram {
  var streams = days.run(monday - max_keeping_days, max_keeping_days + 7)
    .filter_map(day => stream_from(plan, day, monday))
  if stream_from_freezer(plan, monday) is some(frozen) { streams.push(frozen) }

  expiring = days.run(monday - freezer_days, 7)
    .map(from => Expiring { from, unclaimed: plan.unclaimed_in_batch(from) })
    .filter(batch => batch.unclaimed > 0)
  rows = days.run(freezer_row(monday), 2 * max_keeping_days + 8).filter(day => {
    monday <= day < monday + 7
      or streams.any(stream => stream.from == day or stream.feeds(day))
      or (day == freezer_row(monday) and not expiring.is_empty())
  })

  // Short arrows take the inner lanes, so that fewer lines cross.
  var laid_out = Diagram { monday, rows, streams: [], expiring }
  for stream in streams.sorted_by(it => (it.transfers.last()?.to else it.last_day) - it.from) {
    var lane = 0
    while laid_out.streams.any(other => other.lane == lane and other.overlaps(stream)) { lane += 1 }
    laid_out.streams.push(Stream { ..stream, lane })
  }

  laid_out.streams.sort_by(stream => stream.from)
  laid_out
}

// Returns none if nothing that's cooked on `from` reaches this week.
fn stream_from(plan: Plan, from: Day, monday: Day) -> Stream? {
  source = plan.pot(from)
  last_day = from + source.keeps
  unclaimed = if last_day >= monday { Int(source.unclaimed()) } else { 0 }
  transfers = plan.transfers_from(:fresh, from).filter(transfer => transfer.to >= monday)
  if unclaimed == 0 and transfers.is_empty() { return none }
  Stream { from, transfers, unclaimed, last_day }
}

// A dinner may claim from many batches, so its one arrow stands for all of those claims. As with
// fresh portions, only its newest claim on each night is drawn.
fn stream_from_freezer(plan: Plan, monday: Day) -> Stream? {
  from = freezer_row(monday)
  transfers = days.run(monday, 7).filter_map(to => {
    claims = plan.transfers_to(:frozen, to).filter(it => it.newer_claims == 0)
    some(Transfer {
      ..(try claims.first()),
      from,
      wanted: claims.sum(it => it.wanted),
      served: claims.sum(it => it.served),
      shortage: claims.filter_map(it => it.shortage).first(),
    })
  })

  Stream { from, transfers, unclaimed: 0, last_day: (try transfers.last()).to }
}

fn Stream.feeds(self, day: Day) -> Bool { @transfers.any(transfer => transfer.to == day) }

// Where it starts and ends, in half days. Arrows arrive in a row's first half and leave in its
// second, so a chain of dinners needs only one lane.
fn Stream.reach(self) -> (Int, Int) {
  last_arrow = 2 * (@transfers.last()?.to else @from)
  (2 * @from + 1, if @unclaimed > 0 { max(last_arrow, 2 * @last_day + 1) } else { last_arrow })
}

fn Stream.overlaps(self, other: Stream) -> Bool {
  @reach().0 <= other.reach().1 and other.reach().0 <= @reach().1
}

pub fn Diagram.lane_count(self) -> Int { @streams.map(stream => stream.lane + 1).max() else 0 }

// The streams that touch a row, from its top down, each by the day that it comes from.
pub fn Diagram.ports(self, day: Day) -> List<Day> {
  touching = @streams.filter(stream => stream.feeds(day) or stream.from == day)
  touching.sorted_by(stream => (stream.from == day, stream.lane)).map(stream => stream.from)
}

// How far down a stream touches a day's row, counted in rows.
pub fn Diagram.port_y(self, stream: Stream, day: Day) -> F64 {
  ports = @ports(day)
  place = ports.find(stream.from) else panic("that stream doesn't touch this row")
  F64(@rows.count(row => row < day)) + F64(place + 1) / F64(ports.size + 1)
}

// How far down a stream's unclaimed portions run out, which is at the foot of their last good row.
pub fn Diagram.tail_y(self, stream: Stream) -> F64 {
  F64(@rows.count(row => row <= stream.last_day))
}
