# Dinners from Leftovers

A household dinner plan in which one cook's spare portions become another's ingredients. One housemate sets it up and sends the others a link. Each takes some nights, enters a dish, and claims what earlier dishes leave. The week is drawn with arrows between dinners, beside the portions that nobody will eat and the meals that are left short. Edit Monday's dish, and you see what happens to Thursday before you save.

    stet run --watch    # then open http://127.0.0.1:8081 and create an account
    stet test           # checks the code and runs its tests
    stet prove          # proves its claims

It needs Node 22.15 or later, and no settings. `stet run` prints the sign-up code that it would mail you. NOTES.md has the rules, and the questions that the brief left open.

## What's proved
**Sharing out portions.** For any plan, in the lists that the page and the alerts are made from:
- A dinner's list has each of its claims once. A dish's list has each claim from the seven nights after it once.
- A dinner gets what it claims, out of what earlier dinners leave. That's only from the dish that it claimed, after that's cooked and within its keeping days.
- The exception is a dinner that was over before the dish was edited, which gains nothing from the edit.
- Each spare portion goes to exactly one dinner, or is counted as unclaimed.
- If there aren't enough, any other dinner only loses a portion once every later dinner has lost all of its own.
- A claim is marked as short, with the true reason, exactly when it isn't met. A dinner is short exactly when one of its claims is.
- Making more, or keeping it for longer, costs no dinner a portion.

**Claiming.** For a night that hasn't passed:
- A claim may be raised exactly when it would be met in full and cost no other dinner a portion. So two cooks can't both claim the last one.
- No shortage stops a claim from being lowered, unless its dish was called off. That it can always be dropped is only tested.
- A call that succeeds saves the number that was asked for, of the dish that was shown, and changes nothing else in the plan.

**What the server allows and sends.**
- The check on taking, handing over, freeing, cooking or correcting a night passes exactly when NOTES.md says. On a night that has passed, it passes only for a correction: its cook's, or the organizer's if that cook no longer lives there. That each mutation names the right action is only tested.
- A night only counts as unchanged since it was shown if its dinner is the same, and so is what each later dinner gets from it. That handing over, freeing and calling off check this is only tested.
- Leaving deletes the household exactly when the call says that the user agreed to that. That the page passes on the warning that it showed is only tested.
- A week has the saved dinners of the user's own household, for 14 days on either side, and no other household's.
- A cook's alerts name only their own dinners from today on, and of those in the next 365 days, exactly the short ones. The number in each is only tested.

**For every mutation,** including any that's added later. The store also checks these on every save.
- Nobody gets into a household but by setting it up, or by saving the code of its current link.
- Only a household's own housemates can change its plan or its news, and a night only goes to one of them.
- Only its organizer can change its settings, remove someone else from it, or change anyone's role. Only they, or someone who is leaving, can replace its link.
- Only a night's cook changes its dish or its claims, and only they or the organizer hand it over or free it. The exception is that the organizer may edit a passed dish whose cook no longer lives there.
- A new or raised claim is for portions that are cooked, still good and unclaimed.
- Until its household is deleted, a night that has passed keeps its cook, its claims and exactly the portions that it ate. Its dish can be edited, but not called off or replaced. A new time zone can't bring its dinner back.
- Unless it deletes the household, someone's leaving or removal changes no dish or claim of tonight or an earlier night, and so nothing that those dinners get. That it's the organizer who takes over tonight is only tested.
- Only a dinner that has passed can be recorded as having done without.
- Nobody can set someone else's name.
- Someone who has left can't change the name that's on their old nights. That the week is sent that name is only tested.
- Nobody joins a household under a housemate's name, or changes theirs to one. Names are compared by Stet's `unicode.name_key`, and that it ignores capitals and outer spaces is only tested.

A server that refused everything would keep those too, and that it accepts a fair request, or saves a dish as it was typed, is only tested. The proofs take Stet's store on trust. They share `Household.today` with the code, so which day it is in a time zone is only tested, and they don't cover the machine's clock being set back.

## What's checked on every save
The store refuses a change that breaks one of these, but they aren't proved.
- A household has one organizer, who lives in it.
- When someone leaves, the link is replaced, and they keep no night from today on.
- A deleted household leaves no dinners, news, link or leavers' names behind.

## What's only tested
- All that the page makes of those lists, including the arrows and the totals, and that a preview is the week that saving leaves.
- That the whole server agrees with a plain model about what's refused, who cooks, whom the news says a leaver left short, and every arrow and alert (src/model.tests). In three generated weeks, three cooks claim, edit, hand over, leave and rejoin, while days pass and the server restarts.
- That no generated request breaks a rule or panics.
- That nothing else gives away one household's data to another, even in a refusal, and that visitors and ordinary housemates are refused what isn't theirs. The compiler also limits which functions can open a household's rows, but not whose id they're given.
- That someone who has left can no longer act. The access test notes that it has no ids for its leavers to try, so a scene in src/housemates.tests sends their old calls.
- Cooks who act at once, screens that are out of date, lost replies, restarts and time zones.
- That a household that was saved with two names alike goes on working. The tests try that on the store's rules, since the server can no longer make one.
- Accounts, and the limits of 20 housemates and 20 changes.

## Reading the code
- share/ is used by both sides. Start with pot.stet, which shares out one dish, and plan.stet. fair_shares.stet says what they're proved to work out.
- src/ is the server. state.stet has what's saved, rules.stet what every change has to keep, and access.stet who may do what. The other files export what the page calls.
- site/ is the page. week_screen.stet is its main screen, and diagram.stet lays out the arrows.

The page uses Stet's look, icons, avatars, dialogs, menus, toasts, drafts, relative times and combobox. It leaves these parts:
- data_table and sortable, since the week is a drawing whose rows stay in the calendar's order.
- tooltips, since a phone couldn't hover over an arrow, and a night's sheet says the same in words.
- The combobox in the household's settings, where it would need the time zone to be optional. That one is a plain select.

## Putting it online
Stet's pages are experimental, and `stet doc KNOWN.pages` lists their known bugs.

Keep the server's clock right. If it's set back past a household's midnight, a night that had passed is open again.

For a hosting service, run `stet release --verify --target x86_64-linux-gnu` and then `stet deploy docker`, which adds a Dockerfile and out/backup. Ship everything in out/, and give it these settings. `stet doc DEPLOY BACKUPS` has the rest.
- HOST=0.0.0.0 serves other machines, and PORT is 8080 by default. HOSTS lists the names that people call it by, separated by commas, such as notes.example.com or a router's nas.lan or nas.fritz.box. The server refuses any other, apart from an address or a local name such as localhost.
- STET_BEHIND_PROXY=https says that a proxy in front of it handles TLS. With no proxy, as on a local network, set it to `none`. Passwords and cookies then travel unencrypted.
- DATA is the folder that it saves in, which has to be on a disk that lasts. After the first start, set DATA_THERE=1, so that it won't start empty if that disk is missing. Back it up with `out/backup --from FOLDER --to NEW_FOLDER`, and never with cp.
- SMTP is the mail relay's HOST:PORT, and SMTP_LOGIN is user:password@HOST if it needs a login. MAIL_FROM is the sender's address, and SITE_URL is where a mail's links lead. People need mail to create an account or reset a password.
