# Notes

## Rules that always hold
Who may see and do what:
- A visitor can only create an account, sign in, or reset a password.
- Someone with no household can set one up, and is then its organizer, or can join one by its current link. There's no other way in, and a link ends when someone leaves.
- Only a household's own housemates can see or change anything in it, including its freezer. Whoever holds its link can see its name, and if they could otherwise join, whether their own is taken there.
- A household's organizer always lives in it. Only they can see the link, change the household's settings, remove a housemate, or pass on their role.
- A housemate can take a free night, and only the organizer can give one to someone else. Only a night's cook, or the organizer, can hand it over or free it. A night only goes to someone who lives there.
- Only a night's cook can change its dish or its claims, or move its dinner, except that the organizer may correct a passed dish whose cook no longer lives here. Any housemate can freeze its portions, put them back or take them out.
- No joining or renaming gives two housemates the same name, ignoring capitals and spaces at either end.
- A household is only deleted by someone who was warned that it would be.
- Nothing that's pressed on one household's screen changes another, even one with the same name. If the person no longer lives there, it changes nothing and tells them why. A question, and anything that's typed, belongs to the household that it began in.
- An edit or a claim that's made for one dish is never saved on another. If the night no longer has the dish that the screen showed, it's refused, with the reason. A dish that's edited or renamed is the same dish.

Portions:
- Two people can't both get the last spare portion, by claiming or by freezing. Neither a new claim, freezing nor putting back ever takes a portion from a dinner.
- Portions can be used only after the night that they're cooked. Fresh ones are used within their keeping days, and frozen ones by their use-by date, which is 90 days after that night.
- When a cook makes less, the latest dinner loses its fresh portions first, and is marked as short. That's the latest in the calendar, whoever claimed first. Taking portions out of a batch does the same to its claims, once its unclaimed ones have gone.
- Frozen portions really exist, even once they're eaten or taken out. A dish's spare portions are never fewer than those, plus the fresh ones that passed dinners ate. A dish that has any can't be called off or moved, nor its night freed.
- A short dinner recovers when more is made, put back or frozen, unless it has passed. Portions that turn up after that go to coming dinners, or are unclaimed.
- Every spare portion is in exactly one place: a dinner, the freezer, taken out, or shown as one that nobody will eat.
- Doing without one dish changes no claim on any other.
- A night that has passed keeps its cook, its dish, its claims and exactly the portions that it ate, whatever is done to the freezer. A new time zone can't bring its dinner back.
- While the household lasts, someone's leaving or removal never changes what tonight's dinner, or an earlier one, gets. A batch stays when its cook leaves, and is deleted with the household.
- A move happens whole or not at all, from a night that hasn't passed to a free one from today to 365 days ahead. The dinner is always on exactly one night, with its cook, its dish and all of its claims. It never replaces another, even if two people go for the same night at once. Those who claimed its dish keep their claims, and its keeping days count from its new night.

## Other rules
Housemates:
- A person lives in one household at a time.
- Someone who opens their own household's link, or presses Join on it, is told that they already live there, and is offered the week.
- Anyone can change their own name under "Your account", which makes no news and changes none. Someone whose name is taken is asked for another as they join, and that becomes their account's name. Names that only look alike are different, such as "Bo K" with two spaces in it.
- A leaver's passed nights keep the name that they left with, until they rejoin. A housemate may take that name meanwhile.
- When someone leaves or is removed, their dinner tonight goes to the organizer if it has a dish or a claim, with both, whatever the hour. Otherwise it's freed, as their later nights are. A later night whose dish is already in the freezer, as it can be after a change to a time zone further west, goes to the organizer too.
- When the last person leaves, the household is deleted. If someone becomes the last while they're confirming, or stops being the last, that press changes nothing and tells them why.
- If a page learns that its person no longer lives there, "Leave this household?" stays open, to be refused. Any other question whose button has gone is closed, with a notice. "Your account" is no household's screen.

Nights and dishes:
- A night has one dinner and one cook, and can be taken up to 365 days ahead. Weeks run from Monday to Sunday, and portions carry over from one to the next.
- A night has passed at midnight in the household's time zone. If a new zone would bring back a passed dinner, the organizer is asked to wait until that day is over there too.
- The organizer can give a week's free nights to whoever had them the week before.
- A dish leaves 0 to 24 spare portions. They keep for 1 to 7 days in the fridge. Monday's dish that keeps for 2 days can be used on Tuesday and Wednesday.
- A cook can still correct a dish after its night, and may raise its keeping days after they've run out. The organizer corrects a leaver's passed dish with the same preview and limits. The night keeps its cook, and the news names the organizer.
- A renamed dish keeps its claims, and alerts nobody. Those who claimed it are shown the name that it had when they open their night. To cook something else, a cook calls the dish off.
- Calling off a dish keeps its cook's own claims. Freeing a night gives them back. Handing a night over keeps its dish and its claims.
- What's typed about a dish and not saved stays on that device, for that account, until it's saved or discarded. It's listed beside the week, and is back when its night is opened. It moves with its dish, and stays with the night if there's no dish yet.
- A cook who moves a dinner is offered the free nights up to a week either side as buttons, and chooses any other by its date.

Claims:
- A cook can claim portions before they've chosen a dish.
- A frozen claim is separate from a fresh one on the same dish, and follows the same rules. Neither makes up for the other.
- Fewer keeping days, or a move, may put a claim out of reach, so that its dish is cooked too late for it or doesn't keep until then. The claim stays and is short, its portions are free for others, and it counts again once it's back in reach.
- If a dish is called off, or its night is freed, those who claimed it are short. Another dish that's cooked or moved there doesn't fill their claims. Such a claim can't be lowered, and stays until its cook does without that dish, or claims 1 or more of the one that has its night.
- "Claim 0" does without that one dish, and "Make do with 1" claims 1 of it.

The freezer:
- A dish's frozen portions make one batch, which has the dish's name and note as they are now. Portions that are put back count as never frozen.
- Tonight's frozen portions can be taken out until midnight.

Warnings and news:
- Before someone takes portions out, or makes a move that leaves any dinner shorter, they're told each dinner that would be shorter, even their own, and all that it would be short by. If that has changed when they confirm, or the night has another dish, nothing happens. Other changes don't stop them.
- A household's latest changes are listed for everyone in it, and older ones are forgotten. Each day is given as weekday, day and month, even in this week. The news of doing without names the dish by the name that it was claimed under.
- The news of an edit, a call-off, a freed night, a move or a change to the freezer lists each dinner that's now short by a different amount or has recovered, however much later it is. That of a leaving lists only the dinners that are shorter, and not the nights that were freed. That of a claim lists none. A dinner is listed once, earliest first, with all that it's now short by.

The week:
- A week's totals count all that's drawn in it, so fresh portions that cross from one week to the next are counted in both. A frozen portion counts as passed on only in the week that eats it, and a batch's unclaimed ones are under "Nobody will eat" only in the week of its use-by date.
- A fresh claim has an arrow only if its dish is on one of the seven nights before, and of a dinner's claims on one night, only the newest has one. Each of the week's own seven dinners has one arrow from the freezer, however many batches it claims from.
