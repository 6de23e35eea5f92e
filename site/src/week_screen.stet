// The first screen.
import ../../src/households
import ./layout { Shell }
import ./set_up { SetUp }

view WeekScreen() at "/" in Shell {
  live household = await Server.households.mine()

  if @household is none { <SetUp/> } else { <main class="flow"><h1>"This week"</h1></main> }
}
