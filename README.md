# Dinners from Leftovers

A household dinner plan in which one cook's spare portions become another's ingredients. One housemate sets it up and sends the others a link. Each takes some nights, enters a dish, and claims what earlier dishes leave. The week is drawn with arrows between dinners, beside the portions that nobody will eat and the meals that are left short. Edit Monday's dish, and you see what happens to Thursday before you save.

    stet run --watch    # then open http://127.0.0.1:8081 and create an account
    stet test           # checks the code and runs its tests
    stet prove          # proves its claims

It needs Node 22.15 or later, and no settings. `stet run` prints the sign-up code that it would mail you. NOTES.md has the rules, and the questions that the brief left open.

## What's proved
For any one dish, with any claims on it:
- Each spare portion goes to exactly one dinner, or is counted as unclaimed.
- A claim may be raised exactly when it would be met in full and cost no other dinner a portion. So two cooks can't both claim the last one.
- A dinner only gets portions from the dish that it claimed, after that's cooked and within its keeping days.
- If there aren't enough, a dinner only loses a portion once every later dinner has lost all of its own. A claim is marked as short exactly when it isn't met.
- Making more, or keeping it for longer, costs no dinner a portion.

Those are about the functions that decide. That each call passes them the right nights and saves their answer is only tested.

For every mutation:
- Only a household's own housemates can change its plan.
- Only its organizer can change its settings, remove someone else from it, or change anyone's role.

## What's checked on every save
The store refuses a change that breaks one of these, by checks that are written apart from the code above. They aren't proved for every mutation.
- A new claim is for portions that are cooked, still good and unclaimed.
- Only a night's cook changes its dish or its claims, and only they or the organizer hand it over or free it.
- A night that has passed keeps its cook, its claims and the portions that it ate.
- A household has one organizer, who lives in it.

## What's only tested
- All that the page shows, including the arrows, the totals and the preview.
- That one household can't see another's data. The compiler also limits which functions can open a household's rows.
- Cooks who act at once, screens that are out of date, lost replies, restarts and time zones.
- That the whole server agrees with a plain model, on generated weeks (src/model.tests).

## Reading the code
- share/ is used by both sides. Start with pot.stet, which shares out one dish, and plan.stet.
- src/ is the server. state.stet has what's saved, rules.stet what every change has to keep, and access.stet who may do what. The other files export what the page calls.
- site/ is the page. week_screen.stet is its main screen, and diagram.stet lays out the arrows.

The page uses Stet's look, icons, avatars, dialogs, menus, toasts, relative times and combobox. It leaves these parts:
- data_table and sortable, since the week is a drawing whose rows stay in the calendar's order.
- tooltips, since a phone couldn't hover over an arrow, and a night's sheet says the same in words.
- The combobox in the household's settings, where it would need the time zone to be optional. That one is a plain select.

## Putting it online
Stet's pages are experimental, and `stet doc KNOWN.pages` lists their known bugs.

For a hosting service, run `stet release --verify --target x86_64-linux-gnu` and then `stet deploy docker`, which adds a Dockerfile and out/backup. Ship everything in out/, and give it these settings. `stet doc DEPLOY BACKUPS` has the rest.
- HOST=0.0.0.0 serves other machines, and PORT is 8080 by default. HOSTS lists the names that people call it by, separated by commas, such as notes.example.com or a router's nas.lan or nas.fritz.box. The server refuses any other, apart from an address or a local name such as localhost.
- STET_BEHIND_PROXY=https says that a proxy in front of it handles TLS. With no proxy, as on a local network, set it to `none`. Passwords and cookies then travel unencrypted.
- DATA is the folder that it saves in, which has to be on a disk that lasts. After the first start, set DATA_THERE=1, so that it won't start empty if that disk is missing. Back it up with `out/backup --from FOLDER --to NEW_FOLDER`, and never with cp.
- SMTP is the mail relay's HOST:PORT, and SMTP_LOGIN is user:password@HOST if it needs a login. MAIL_FROM is the sender's address, and SITE_URL is where a mail's links lead. People need mail to create an account or reset a password.
