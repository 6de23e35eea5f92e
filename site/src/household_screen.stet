// Who lives here, and the organizer's settings.
import ./invitation { InvitationCard }
import ./layout { Shell }

view HouseholdScreen() at "/household" in Shell {
  <title>"Household"</title>
  <main class="flow narrow"><InvitationCard/></main>
}
