// A dot for each of a dish's spare portions. Those that nobody will eat are hollow, and the
// frozen ones are square.
import ../../share/pot { Pot }

pub view PortionDots(pot: Pot, frozen: Int = 0) {
  live claimed = pot.spare - pot.unclaimed()
  live and_frozen: Text = if frozen > 0 { ", and {frozen} frozen" } else { "" }

  <span class="dots" role="img" aria-label="{@claimed} of {pot.spare} claimed{@and_frozen}">
    for number in 0..pot.spare {
      <span class="dot" class.unclaimed={number >= @claimed}></span>
    }
    for _number in 0..frozen { <span class="dot frozen"></span> }
  </span>
}
