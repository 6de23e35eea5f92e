# Dinners from Leftovers

A household dinner plan in which one cook's spare portions become another's ingredients. One housemate sets it up and sends the others a link. Each takes some nights, enters a dish, and claims what earlier dishes leave. The week is drawn with arrows between dinners, beside the portions that nobody will eat and the meals that are left short. Edit Monday's dish, and you see what happens to Thursday before you save. Portions that no dinner wants in time can go in the household's freezer, where later dinners can claim them for 90 days. When plans slip, a cook moves their dinner to a free night, and the claims go with it.

    stet run --watch    # then open http://127.0.0.1:8081 and create an account
    stet test           # checks the code and runs its tests
    stet prove          # proves its claims

It needs Node 22.15 or later, and no settings. `stet run` prints the sign-up code that it would mail you. NOTES.md has the rules, and any open question.

## What's proved
Three limits apply to all of this:
- Where a rule says that something can be done, what's proved is that it passes the server's check. That the server then accepts a fair request, or saves a dish as it was typed, is only tested.
- A move can put a dinner any distance from a dish that it claims. The server has to find that dish to lower the claim, or to say why it's short. That it does is only tested.
- The proofs take Stet's store on trust, and don't cover the machine's clock being set back. Which day it is in a time zone is only tested.

**Sharing out portions.** For any plan, in the lists that the page and the alerts are made from:
- A dinner's list has each of its claims once. A dish's list has each claim on its night from the next seven nights once, and a batch's from the next 90. That includes claims on an earlier dish that was called off there, which get nothing.
- A dinner gets what it claims, out of what earlier dinners leave. That's only from the dish that it claimed, after that's cooked. Fresh portions are within their keeping days, and frozen ones within 90 days.
- A dinner that has passed gains nothing when a dish is later edited, or has portions frozen or put back.
- Each spare portion goes to exactly one dinner, or is taken out, or is counted as unclaimed in the fridge or in the freezer. In which week the page then calls it waste is only tested.
- If a dish or a batch hasn't enough, the latest dinner loses its portions first.
- A claim is marked as short exactly when it isn't met, and a dinner exactly when one of its claims is.
- The reason for a shortage is the true one, unless the dish has moved since that dinner passed. The page then says that it wasn't cooked in time, which is only tested.
- Making more, or keeping it for longer, costs no dinner a portion.

**Claiming.** For a night that hasn't passed:
- A fresh claim may be raised exactly when it would be met in full and cost no other dinner a portion. A frozen one may be raised exactly when its batch is in date and has that many unclaimed, and then every claim on the batch is met. So two cooks can't both claim the last one, though a move can take it from the cook who did.
- No shortage stops a claim from being lowered, unless its dish was called off. That it can always be dropped is only tested.
- A claim that's accepted is saved for the number that was asked for, of the dish that was shown. It replaces the dinner's claims on any dishes that were called off on the same night. It changes no other dinner, and no claim on another night's dish.
- Doing without a dish drops the dinner's claim on it, fresh or frozen as asked, and changes no other claim. That each button names the dish that it's beside is only tested.

**Screens that are out of date.**
- The check that a change begins with passes exactly when the user lives in the household that the call names. The compiler lets only the queries that draw a screen skip it, and the rules below keep a change inside the user's own household. That the page names the household that it showed, even in a question that was left open, and that each mutation hands that to the check, is only tested.
- An edit is only saved on the dish that the call names. A claim is only made or dropped if its dinner still has the dish that the call names. That the page names the dish that it showed, and keeps the typing with it, is only tested.
- If the screen showed no dish, a claim goes by the night. So it's saved on whichever dinner its cook has there by then, even one that they've since moved there.

**The freezer.** For any plan:
- What can be frozen is the dish's unclaimed portions, from its night to its last keeping day. What can be put back is the batch's unclaimed ones, up to that day. What can be taken out is all that passed dinners didn't eat, up to the use-by date.
- Freezing and putting back cost no dinner a portion. Nor does taking out, while there are enough unclaimed.
- None of the three changes what a passed dinner got.
- An edit is refused exactly when it would leave fewer spare than were frozen, or cost a passed dinner a portion.
- The Freezer page's list has exactly the batches that are in date and have portions left, soonest use-by first.

That each call moves the number that was asked for is only tested. So is the warning before taking out, and that nothing is taken if it has changed.

**Moving a dinner.** For any plan, if the call succeeds:
- The dinner was the caller's, on a night that hadn't passed, and its new night was free and from today to 365 days ahead. So no dinner is replaced.
- It's on its new night with its cook, its dish and all its claims, and its old night is free.
- Coming dinners keep their claims on that dish, fresh or frozen, for as many portions. Nothing else that's saved in the plan changes.
- No dinner that has passed is changed, or gains or loses a portion.

That a refused move changes nothing, and that two calls take effect one at a time, is Stet's store's doing, and is tested with races.

A move can still leave a coming dinner short. The warning of that is only tested, as are the news and that nothing moves if the warning has changed. Both warning and news go by each dinner's total, so they leave out a dinner that loses one portion and gains another.

**What the server allows and sends.**
- The check on taking, handing over, freeing, cooking, moving or correcting a night passes exactly when NOTES.md says. On a night that has passed, it passes only for a correction: its cook's, or the organizer's if that cook no longer lives there. That each mutation names the right action is only tested.
- A night only counts as unchanged since it was shown if its dinner is the same, and so are the fresh portions that each later dinner gets from it. That handing over, freeing and calling off check this is only tested.
- Leaving deletes the household exactly when the call says that the user agreed to that. That the page passes on the warning that it showed is only tested.
- A week has the saved dinners of the user's own household, for 14 days on either side, and for 97 if they use the freezer. The Freezer page has those that use it for 90 days on either side of today. Neither has another household's.
- A cook's alerts name only their own dinners from today on, and of those in the next 365 days, exactly the short ones. The number in each is only tested.

**For every mutation,** including any that's added later. The store also checks these on every save.
- Nobody gets into a household but by setting it up, or by saving the code of its current link.
- Only a household's own housemates can change its plan, its freezer or its news, and a night only goes to one of them.
- Only its organizer can change its settings, remove someone else from it, or change anyone's role. Only they, or someone who is leaving, can replace its link.
- Only a night's cook changes its dish or its claims, and only they or the organizer hand it over or free it. The exceptions are that claims follow a dish that its cook moves, that any housemate may move a dish's portions into the freezer or out of it, and that the organizer may edit a passed dish whose cook no longer lives there.
- A new or raised claim is for portions that are cooked, still good and unclaimed. A frozen one is for portions that are frozen, in date and unclaimed. This doesn't cover the claims that a move carries, or a claim on a called-off dish that stays when another from its night is dropped.
- A dish only leaves one night for another in a move like the one above.
- Portions are only frozen from their dish's night to its last keeping day, and only put back up to that day. Neither takes a portion from a dinner.
- Portions that are taken out stay out, and no batch changes after its use-by date.
- Until its household is deleted, a dish that has frozen portions isn't called off, moved or replaced, nor its night freed, whoever leaves.
- Until its household is deleted, a night that has passed keeps its cook, its claims and exactly the portions that it ate, fresh or frozen. Its dish can be edited, but not called off or replaced. A new time zone can't bring its dinner back.
- Unless it deletes the household, someone's leaving or removal changes no dish or claim of tonight or an earlier night, and so nothing that those dinners get. That it's the organizer who takes over tonight is only tested.
- A short dinner keeps its turn for any portions that turn up, until it has passed.
- Nobody can set someone else's name.
- Someone who has left can't change the name that's on their old nights. That the week is sent that name is only tested.
- Nobody joins a household under a housemate's name, or changes theirs to one. Names are compared by Stet's `unicode.name_key`, and that it ignores capitals and outer spaces is only tested.

## What's checked on every save
The store refuses a change that breaks one of these, but they aren't proved.
- A household has one organizer, who lives in it.
- When someone leaves, the link is replaced, and they keep no night from today on.
- A deleted household leaves no dinners, batches, news, link or leavers' names behind.

## What's only tested
- All that the page makes of those lists, including the arrows and the totals, and that a preview is the week that saving leaves.
- That the whole server agrees with a plain model about what's refused, who cooks, whom the news says an edit, a leaver, a move or the freezer left short, and every arrow and alert (src/model.tests). In three generated weeks, three cooks claim, do without, edit, freeze, put back, take out, move dinners, hand over, leave and rejoin, while days pass and the server restarts. Use-by dates are too far off for it, so scenes test those.
- That the news gives each day in full, and each dish with its night. The model checks every line for that.
- What a link says to someone who already has a household.
- That no generated request breaks a rule or panics.
- That nothing else gives away one household's data to another, even in a refusal, and that visitors and ordinary housemates are refused what isn't theirs. The compiler also limits which functions can open a household's rows, but not whose id they're given.
- That someone who has left can no longer act. The access test notes that it has no ids for its leavers to try, so scenes in src/housemates.tests and src/freezer.tests send their old calls.
- Cooks who act at once, lost replies, restarts and time zones, and what an out-of-date screen is told (src/old_households.tests and src/swapped_dishes.tests).
- That a household that was saved with two names alike goes on working. The tests try that on the store's rules, since the server can no longer make one.
- Accounts, and the limits of 20 housemates and 20 changes.

## Reading the code
- share/ is used by both sides. Start with pot.stet, which shares out one dish, and plan.stet. batches.stet does the same for the freezer, and moves.stet moves a dinner. fair_shares.stet and frozen_shares.stet say what they're proved to work out.
- src/ is the server. state.stet has what's saved, rules.stet, freezer_rules.stet and move_rules.stet what every change has to keep, and access.stet who may do what. The other files export what the page calls.
- site/ is the page. week_screen.stet is its main screen, and diagram.stet lays out the arrows.

The page uses Stet's look, icons, avatars, dialogs, menus, toasts, drafts, relative times and combobox, and data_table for the freezer. It leaves these parts:
- data_table and sortable in the week, since that's a drawing whose rows stay in the calendar's order.
- tooltips, since a phone couldn't hover over an arrow, and a night's sheet says the same in words.
- menus for picking a night to move to, since a grid of buttons and the browser's own date field suit a phone better.
- The combobox in the household's settings, where it would need the time zone to be optional. That one is a plain select.

## Putting it online
Stet's pages are experimental, and `stet doc KNOWN.pages` lists their known bugs.

Keep the server's clock right. If it's set back past a household's midnight, a night that had passed is open again.

For a hosting service, run `stet release --verify --target x86_64-linux-gnu` and then `stet deploy docker`, which adds a Dockerfile and out/backup. Ship everything in out/, and give it these settings. `stet doc DEPLOY BACKUPS` has the rest.
- HOST=0.0.0.0 serves other machines, and PORT is 8080 by default. HOSTS lists the names that people call it by, separated by commas, such as notes.example.com or a router's nas.lan or nas.fritz.box. The server refuses any other, apart from an address or a local name such as localhost.
- STET_BEHIND_PROXY=https says that a proxy in front of it handles TLS. With no proxy, as on a local network, set it to `none`. Passwords and cookies then travel unencrypted.
- DATA is the folder that it saves in, which has to be on a disk that lasts. After the first start, set DATA_THERE=1, so that it won't start empty if that disk is missing. Back it up with `out/backup --from FOLDER --to NEW_FOLDER`, and never with cp.
- SMTP is the mail relay's HOST:PORT, and SMTP_LOGIN is user:password@HOST if it needs a login. MAIL_FROM is the sender's address, and SITE_URL is where a mail's links lead. People need mail to create an account or reset a password.
