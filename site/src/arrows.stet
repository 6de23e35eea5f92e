// Draws a diagram's streams. The lines stretch to fit the rows, however tall those are. Arrowheads
// and labels mustn't stretch, so they're laid over the lines.
import icons { Icon }
import ../../share/days
import ../../share/plan { Transfer }
import ./diagram { Diagram, Stream }

// These are in the drawing's own units.
const row_height = 100.0
const lane_width = 40
const first_lane_x = 100
const bend = 28

pub view Arrows(diagram: Diagram) {
  live width = first_lane_x + lane_width * diagram.lane_count() - lane_width / 2
  live height = row_height * F64(diagram.rows.size)

  <div class="arrows" style.--width={@width}>
    <svg viewBox="0 0 {@width} {@height}" preserveAspectRatio="none" aria-hidden="true">
      for stream in diagram.streams { <Lines diagram={diagram} stream={stream}/> }
    </svg>
    for stream in diagram.streams {
      <div
        class="weekday-{days.date(stream.from).weekday()}"
        class.freezer={diagram.is_freezer(stream.from)}
      >
        for transfer in stream.transfers key transfer.to {
          <Arrowhead
            transfer={transfer}
            top={percent(diagram, diagram.port_y(stream, transfer.to))}
          />
        }
        if stream.unclaimed > 0 { <Tail diagram={diagram} stream={stream}/> }
      </div>
    }
  </div>
}

// Every line starts at the dish, so they share their first stretch. The solid ones are drawn last,
// on a backing that hides any dashes there. A casing leaves a gap in the lines that this stream
// crosses.
view Lines(diagram: Diagram, stream: Stream) {
  live met = stream.transfers.filter(transfer => transfer.shortage is none)

  <g
    class="weekday-{days.date(stream.from).weekday()}"
    class.freezer={diagram.is_freezer(stream.from)}
  >
    for transfer in stream.transfers key transfer.to {
      <path class="casing" d={arrow_path(diagram, stream, transfer)}/>
    }
    if stream.unclaimed > 0 {
      <path
        class="unclaimed"
        d="{path_into_lane(diagram, stream)} V {row_height * diagram.tail_y(stream)}"
      />
    }
    for transfer in stream.transfers if transfer.shortage is not none key transfer.to {
      <path class="short" d={arrow_path(diagram, stream, transfer)}/>
    }
    for transfer in @met key transfer.to {
      <path class="backing" d={arrow_path(diagram, stream, transfer)}/>
    }
    for transfer in @met key transfer.to {
      <path class="met" d={arrow_path(diagram, stream, transfer)}/>
    }
  </g>
}

fn lane_x(stream: Stream) -> Int { first_lane_x + lane_width * stream.lane }

fn path_into_lane(diagram: Diagram, stream: Stream) -> Text {
  (x, y) = (lane_x(stream), row_height * diagram.port_y(stream, stream.from))
  foot_of_row = row_height * (y / row_height).ceil()
  "M 0 {y} H {x - bend} Q {x} {y} {x} {min(y + F64(bend), foot_of_row)}"
}

fn arrow_path(diagram: Diagram, stream: Stream, transfer: Transfer) -> Text {
  (x, y) = (lane_x(stream), row_height * diagram.port_y(stream, transfer.to))
  "{path_into_lane(diagram, stream)} V {y - F64(bend)} Q {x} {y} {x - bend} {y} H 10"
}

view Arrowhead(transfer: Transfer, top: F64) {
  is_short = transfer.shortage is not none
  source: Text = if transfer.kind == :frozen { "Freezer" } else { days.weekday(transfer.from) }

  <span
    class="arrowhead"
    class.short={is_short}
    style.top="{top}%"
    role="img"
    aria-label="{source} to {days.weekday(transfer.to)}: {transfer.served} of {transfer.wanted} claimed"
  >
    <b>
      "{transfer.served}" if is_short { "/{transfer.wanted}" }
    </b>
  </span>
}

view Tail(diagram: Diagram, stream: Stream) {
  carries_over = stream.last_day >= diagram.monday + 7

  <span
    class="tail"
    style.top="{percent(diagram, diagram.tail_y(stream))}%"
    style.--x={lane_x(stream)}
    role="img"
    aria-label="{stream.unclaimed} from {days.weekday(stream.from)} unclaimed, good until {days.weekday(stream.last_day)}"
  >
    "{stream.unclaimed}"
    <Icon name={if carries_over { icons.chevrons_down } else { icons.trash_2 }}/>
  </span>
}

fn percent(diagram: Diagram, y: F64) -> F64 { 100.0 * y / F64(diagram.rows.size) }

pub view Legend() {
  <ul class="legend">
    <li><span class="sample"></span>"Portions passed on"</li>
    <li><span class="sample short"></span>"Fewer than claimed"</li>
    <li><span class="sample unclaimed"></span>"Unclaimed, until they go off"</li>
  </ul>
}
