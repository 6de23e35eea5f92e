// A dot for each of a dish's spare portions. Those that nobody will eat are hollow.
import ../../share/pot { Pot }

pub view PortionDots(pot: Pot) {
  live claimed = pot.spare - pot.unclaimed()

  <span class="dots" role="img" aria-label="{@claimed} of {pot.spare} claimed">
    for number in 0..pot.spare {
      <span class="dot" class.unclaimed={number >= @claimed}></span>
    }
  </span>
}
