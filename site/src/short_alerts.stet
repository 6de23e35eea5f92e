// Tells a cook which of their own coming dinners are short, whichever week they're looking at.
import ../../share/days
import ../../src/weeks
import ./night_card { open_night }
import ./wording

pub view ShortAlerts() {
  live short_dinners = Server.weeks.my_short_dinners()

  for short in @short_dinners else [] {
    <div class="alert danger row">
      <span>
        "Your dinner on {days.in_full(short.day)} is {wording.portions(short.short_by)} short."
      </span>
      <button
        class="small end"
        aria-label="Sort out {days.in_full(short.day)}"
        on.click={open_night(short.day)}
      >
        "Sort it out"
      </button>
    </div>
  }
}
