# Dinners from Leftovers

This is a dinner plan for a household, in which one cook's spare portions become another cook's ingredients. It's a web app with a server of its own, which each housemate signs in to.

One housemate sets up the plan and sends the others a link. Each of them takes some nights, enters a dish, and claims portions that earlier dishes leave. The week is drawn with arrows between the dinners, beside the portions that nobody will eat and the meals that are left short. If you edit Monday's dish, you see what happens to Thursday before you save.

Portions that no dinner wants in time can go in the household's freezer, where later dinners can claim them for 90 days. When plans slip, a cook can move their dinner to a free night, and the claims go with it. NOTES.md has the rules in full.

## Try it
You need Stet, and Node 22.15 or later. There's nothing to configure. Start the server from this folder:

    stet run --watch

In this example, Ann's roast feeds Bo's soup, until she makes less.

1. Open http://127.0.0.1:8081 and press **Create an account**. Enter ann@example.com, the name Ann and a password, and press **Join**. The server prints a code in the terminal instead of mailing it. Enter that, and press **Join** again.
2. Name the household Elm Street, and press **Set up our plan**. Then open **Household**, and copy the **Link to join**.
3. Open that link in a private window, which will be Bo's. Create an account for bo@example.com in the same way, and press **Join Elm Street**.
4. As Ann, open **Week**, and press the right arrow to go to next week. Press Monday, and then **I'll cook**. Enter the dish Roast with 4 spare portions, and press **Add dish**. Leave that night open.
5. As Bo, go to next week too. Press Thursday and **I'll cook**, and add the dish Soup. Under "Leftovers for this dinner", press **3** beside the Roast, and close the night. An arrow now takes 3 portions from Monday to Thursday, and "Nobody will eat" lists the one that's left.
6. As Ann, change the spare portions to 1. The page warns her that "Thursday's Soup will be 2 portions short." Press **Save dish** anyway.
7. Bo's page changes by itself. His arrow reads 1/3, and "Left short" says "2 portions short: there isn't enough of Monday's Roast." He can open Thursday and press **Make do with 1**.

Press Ctrl-C to stop the server. Two more commands check the program:

    stet test     # runs its tests, including the example above
    stet prove    # proves its claims

## Known limits
- A batch can list a dinner that never claimed it, as "0 of 2". That happens if the dinner's frozen claim was on an earlier dish that was called off on the batch's night.
- If a cook's screen showed no dish, their claim goes by the night. So it's saved on whichever dinner they have there by then, even one that they've since moved there.
- A move can leave a coming dinner short. Its warning and its news go by each dinner's total, so they leave out a dinner that loses one portion and gains another.
- A dish is saved even if its preview is out of date, and "Freeze" goes by the saved dish and not by an unsaved edit.
- A new time zone takes effect at once, with no question, even if that ends tonight's dinner.
- A week in which every dish keeps for seven days may be cramped on a phone.

## What's proved
A proof holds for every plan and every call, where a test only tries some. Everything in this section is proved, within three limits:
- The proofs take Stet's store on trust, and don't cover the machine's clock being set back.
- Where a rule says that something can be done, what's proved is that it passes the server's check.
- The proofs end at the lists that the server sends and the page draws from. They don't cover the drawing.

### Sharing out portions
- A dinner gets what it claims, out of what earlier dinners leave. It only gets portions of the dish that it claimed, after that's cooked. Fresh portions are within their keeping days, and frozen ones within 90 days.
- If a dish or a batch hasn't enough, the latest dinner loses its portions first.
- Making more, or keeping it for longer, costs no dinner a portion.
- Each spare portion goes to exactly one dinner, or is taken out, or is counted as unclaimed in the fridge or in the freezer.
- A claim is marked as short exactly when it isn't met, and a dinner exactly when one of its claims is. The reason that's given is the true one, unless the dish has moved since that dinner passed.
- A dinner that has passed gains nothing when a dish is later edited, or has portions frozen or put back.
- A dinner's list has each of its claims once. A dish's list has the newest claim on its night from each of the next seven nights, and a batch's from each of the next 90. That claim may be on an earlier dish that was called off there, and then it gets nothing.

### Claiming
These are about a night that hasn't passed.
- A fresh claim may be raised exactly when it would be met in full and cost no other dinner a portion.
- A frozen claim may be raised exactly when its batch is in date and has that many unclaimed. Every claim on the batch is then met.
- So two cooks can't both claim the last portion, though a move can take it from the cook who did.
- No shortage stops a claim from being lowered, unless its dish was called off.
- A claim that's accepted is saved for the number that was asked for, of the dish that was shown. It replaces the dinner's claims of the same kind, fresh or frozen, on any dishes that were called off on that night. It changes no other claim and no other dinner.
- Doing without a dish drops the dinner's claim on it, fresh or frozen as asked, and changes no other claim.

### Editing a dish, and using the freezer
- An edit is refused exactly when it would leave fewer spare than were frozen, or cost a passed dinner a portion.
- A dish's unclaimed portions can be frozen from its night to its last keeping day, and a batch's unclaimed ones can be put back up to that day. All that passed dinners didn't eat can be taken out, up to the use-by date. Nothing else can.
- Freezing and putting back cost no dinner a portion. Nor does taking out, while there are enough unclaimed. None of the three changes what a passed dinner got.
- The Freezer page's list has exactly the batches that are in date and have portions left, with the soonest use-by date first.

### Moving a dinner
These hold whenever a move succeeds.
- The dinner was the caller's, on a night that hadn't passed. Its new night was free, and from today to 365 days ahead, so no dinner is replaced.
- It's on its new night with its cook, its dish and all its claims, and its old night is free.
- Coming dinners keep their claims on that dish, fresh or frozen, for as many portions. Nothing else that's saved in the plan changes.
- No dinner that has passed is changed, or gains or loses a portion.

### What the server allows and sends
- The check on taking, handing over, freeing, cooking, moving or correcting a night passes exactly when NOTES.md says. On a night that has passed, it passes only for a correction by its cook, or by the organizer if that cook no longer lives there.
- The check that a change begins with passes exactly when the user lives in the household that the call names. The compiler lets only the queries that draw a screen skip it.
- An edit is only saved on the dish that the call names. If a call names a dinner's dish, a claim is only made or dropped while the dinner still has that dish.
- A night only counts as unchanged since it was shown if its dinner is the same, and so are the fresh portions that each later dinner gets from it.
- Leaving deletes the household exactly when the call says that the user agreed to that.
- A week has the saved dinners of the user's own household, for 14 days on either side, and for 97 if they use the freezer. The Freezer page has those that use it for 90 days on either side of today. Neither has another household's.
- A cook's alerts name only their own dinners from today on. Of those in the next 365 days, they name exactly the short ones.

### The store's rules
These are proved for every mutation, including any that's added later. The store also checks them on every save.

People and households:
- Nobody gets into a household but by setting it up, or by saving the code of its current link.
- Only a household's own housemates can change its plan, its freezer or its news, and a night only goes to one of them.
- Only its organizer can change its settings, remove someone else from it, or change anyone's role. Only they, or someone who is leaving, can replace its link.
- Unless it deletes the household, someone's leaving or removal changes no dish or claim of tonight or an earlier night, and so nothing that those dinners get.
- Nobody can set someone else's name, and someone who has left can't change the name that's on their old nights.
- Nobody joins a household under a housemate's name, or changes theirs to one. Names are compared by Stet's `unicode.name_key`.

Dinners and claims:
- Only a night's cook changes its dish or its claims, and only they or the organizer hand it over or free it. There are three exceptions. Claims follow a dish that its cook moves, any housemate may use the freezer, and the organizer may edit a passed dish whose cook no longer lives there.
- A new or raised claim is for portions that are cooked, still good and unclaimed. A frozen one is for portions that are frozen, in date and unclaimed. This doesn't cover the claims that a move carries, or a claim on a called-off dish that stays when another from its night is dropped.
- A dish only leaves one night for another in a move like the one above.
- A short dinner keeps its turn for any portions that turn up, until it has passed.
- Until its household is deleted, a night that has passed keeps its cook, its claims and exactly the portions that it ate, fresh or frozen. Its dish can be edited, but not called off or replaced. A new time zone can't bring its dinner back.

The freezer:
- Portions are only frozen from their dish's night to its last keeping day, and only put back up to that day. Neither takes a portion from a dinner.
- Portions that are taken out stay out, and no batch changes after its use-by date.
- Until its household is deleted, a dish that has frozen portions isn't called off, moved or replaced, nor its night freed, whoever leaves.

## What's checked on every save
These aren't proved, but the store refuses a change that breaks one.
- A household has one organizer, who lives in it.
- When someone leaves, the link is replaced, and they keep no night from today on.
- A deleted household leaves no dinners, batches, news, link or leavers' names behind.

## What's only tested
The broadest test compares the whole server with a plain model, in src/model.tests. Over three generated weeks, three cooks claim, do without, edit, freeze, put back, take out, move dinners, hand over, leave and rejoin, while days pass and the server restarts. The two have to agree about what's refused, who cooks, every arrow and alert, and whom the news says an edit, a leaver, a move or the freezer left short. Use-by dates are too far off for the model, so scenes test those. A scene runs the real page and server on a simulated network and clock.

Nothing below is proved.

### The server
- It accepts a fair request, saves a dish as it was typed, and always lets a claim be dropped. It freezes, puts back or takes out the number that was asked for.
- Each mutation hands the right household and the right action to its check. Handing over, freeing and calling off check that their night is unchanged.
- It finds a claimed dish however far a move has taken it, to lower the claim or to say why it's short.
- The news, the number in each alert, and the warning before a move or a taking out are right. Nothing happens if that warning has changed. The model checks that every line of news gives each day in full, and each dish with its night.
- It knows which day it is in a time zone.
- It's the organizer who takes over a leaver's dinner tonight, and the week is sent the name that a leaver left with.
- Names are compared without their capitals and outer spaces. A household that was saved with two names alike goes on working. The tests try that on the store's rules, since the server can no longer make one.
- Accounts work, a link tells someone who already has a household the right thing, and a household has at most 20 housemates and keeps its latest 20 changes.
- A dinner that an earlier release saved is read with all its claims.

### The page
- It draws the lists correctly, including the arrows, the totals and the week in which a portion counts as waste. A preview is the week that saving leaves.
- If a dinner passed before a dish that it claimed was cooked, the page says that the dish wasn't cooked in time, whatever becomes of it.
- Each press names the household and the dish that were shown, even in a question that was left open, and what's typed stays with its dish. Each "Do without" names the dish that it's beside, and "Leave" passes on the warning that was shown.
- A screen that's out of date is told why nothing happened. src/old_households.tests and src/swapped_dishes.tests test that.

### Privacy and failures
- Nothing else gives away one household's data to another, even in a refusal, and visitors and ordinary housemates are refused what isn't theirs. The compiler also limits which functions can open a household's rows, but not whose id they're given.
- Someone who has left can no longer act. The access test notes that it has no ids for its leavers to try, so scenes in src/housemates.tests and src/freezer.tests send their old calls.
- No generated request breaks a rule or panics.
- A refused move changes nothing, and calls take effect one at a time. That's the doing of Stet's store, and is tested with cooks who act at once, lost replies and restarts.

## Reading the code
share/ is used by both the server and the page. Start with dinner.stet, which has what's saved about a night, and pot.stet, which shares out one dish. plan.stet puts the nights together, and has these parts:
- transfers.stet works out how each claim turns out, and effects.stet who a change leaves short.
- batches.stet is the freezer, and moves.stet moves a dinner.
- fair_claims.stet, fair_shares.stet and frozen_shares.stet say what those are proved to work out.

src/ is the server. state.stet has its tables, and access.stet says who may do what. rules.stet runs the store's rules, which are by subject in the files whose names end in _rules.stet. Most other files export what the page calls. Their tests are beside them, and share the helpers in src/helpers.

site/ is the page. week_screen.stet is its main screen, and diagram.stet lays out the arrows.

The page uses Stet's look, icons, avatars, dialogs, menus, toasts, drafts, relative times and combobox, and data_table for the freezer. It leaves these parts:
- data_table and sortable in the week, since that's a drawing whose rows stay in the calendar's order.
- tooltips, since a phone couldn't hover over an arrow, and a night's sheet says the same in words.
- menus for picking a night to move to, since a grid of buttons and the browser's own date field suit a phone better.
- The combobox in the household's settings, where it would need the time zone to be optional. That one is a plain select.

## Putting it online
Stet's pages are experimental, and `stet doc KNOWN.pages` lists their known bugs.

Keep the server's clock right. If it's set back past a household's midnight, a night that had passed is open again.

Take a backup before you upgrade from a release that has no share/dinner_v1.stet. The server opens that release's data by itself, but saves dinners in a form that it can't read, so going back takes the backup. Pages that were left open ask to be reloaded.

For a hosting service, run `stet release --verify --target x86_64-linux-gnu` and then `stet deploy docker`, which adds a Dockerfile and out/backup. Ship everything in out/, and give it these settings. `stet doc DEPLOY BACKUPS` has the rest.
- HOST=0.0.0.0 serves other machines, and PORT is 8080 by default. HOSTS lists the names that people call it by, separated by commas, such as notes.example.com or a router's nas.lan or nas.fritz.box. The server refuses any other, apart from an address or a local name such as localhost.
- STET_BEHIND_PROXY=https says that a proxy in front of it handles TLS. With no proxy, as on a local network, set it to `none`. Passwords and cookies then travel unencrypted.
- DATA is the folder that it saves in, which has to be on a disk that lasts. After the first start, set DATA_THERE=1, so that it won't start empty if that disk is missing. Back it up with `out/backup --from FOLDER --to NEW_FOLDER`, and never with cp.
- SMTP is the mail relay's HOST:PORT, and SMTP_LOGIN is user:password@HOST if it needs a login. MAIL_FROM is the sender's address, and SITE_URL is where a mail's links lead. People need mail to create an account or reset a password.
