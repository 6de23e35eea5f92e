# Notes

## Open questions
- **Should "Claim 0" and "Make do with 1" also clear a night's called-off dishes?** We take "Claim 0" as doing without that one dish, so the others stay. We take "Make do with 1" as claiming it, so they go.

## Rules that always hold
Who may see and do what:
- A visitor can only create an account, sign in, or reset a password.
- Someone with no household can set one up, and is then its organizer, or can join one by its current link. There's no other way in, and a link ends when someone leaves.
- Only a household's own housemates can see or change anything in it, including its freezer. Whoever holds its link can see its name, and if they could otherwise join, whether their own is taken there.
- A housemate can take a free night. Only the organizer can give a free night to someone else. A night only goes to someone who lives there.
- Only a night's cook can change its dish or its claims, except that the organizer may correct a passed dish whose cook no longer lives here. Any housemate can freeze its portions, put them back or take them out.
- Only a night's cook, or the organizer, can hand it over or free it. Only its cook can move its dinner.
- Only the organizer can see the link, change the household's settings, remove a housemate, or pass on their role.
- A household's organizer always lives in it.
- No joining or renaming gives two housemates the same name, ignoring capitals and spaces at either end.
- A household is only deleted by someone who was warned that it would be.
- Nothing that's pressed on one household's screen changes another, even one with the same name. If the person no longer lives there, it changes nothing and tells them why. A question belongs to the household that it was opened in.
- An edit or a claim that's made for one dish is never saved on another. If the night no longer has the dish that the screen showed, it's refused, with the reason. A dish that's edited or renamed is the same dish.

Portions:
- Two people can't both get the last spare portion, by claiming or by freezing. Neither a new claim, freezing nor putting back ever takes a portion from a dinner.
- Portions can be used only after the night that they're cooked. Fresh ones are used within their keeping days, and frozen ones by their use-by date, which is 90 days after that night.
- When a cook makes less, the latest dinner loses its fresh portions first, and is marked as short. That's the latest in the calendar, whoever claimed first. Taking portions out of a batch does the same to its claims, once its unclaimed ones have gone.
- Frozen portions really exist, even once they're eaten or taken out. A dish's spare portions are never fewer than those, plus the fresh ones that passed dinners ate. A dish that has any can't be called off or moved, nor its night freed.
- A short dinner recovers when more is made, put back or frozen, unless it has passed. Portions that turn up after that go to coming dinners, or are unclaimed.
- Every spare portion is in exactly one place: a dinner, the freezer, taken out, or shown as one that nobody will eat.
- Doing without one dish changes no claim on any other.
- A night that has passed keeps its cook, its dish, its claims and exactly the portions that it ate, whatever is done to the freezer. A new time zone can't bring its dinner back.
- While the household lasts, someone's leaving or removal never changes what tonight's dinner, or an earlier one, gets. A batch stays when its cook leaves, and is deleted with the household.

Moving:
- A move happens whole or not at all. The dinner is always on exactly one night, with its cook, its dish and all of its claims.
- A move never replaces another dinner, even if two people go for the same night at once. It's from a night that hasn't passed, to a free one from today to 365 days ahead.
- A move drops nobody's claim. Those who claimed the dish keep their claims, and its keeping days count from its new night.

## Other rules
- A person lives in one household at a time, and a household has up to 20 people.
- Someone who opens their own household's link is told that they already live there, and is offered the week in place of Join. Join tells them the same, and changes nothing.
- If a page learns that its person has moved, "Leave this household?" stays open, to be refused. Any other question whose button has gone is closed, with a notice. "Your account" is no household's screen.
- What's typed for one household isn't put in another's forms.
- Names that only look alike are different, such as "Bo K" with two spaces in it, or with an invisible character.
- Someone whose name is taken is asked for another on the invitation's page, and joins under that. It becomes their account's name.
- Anyone can change their own name under "Your account". That makes no news, and old news keeps its words.
- A leaver's passed nights keep the name that they left with, until they rejoin. A housemate may take that name meanwhile.
- A household that was saved with two names alike goes on working, and either housemate can take a new one.
- A night has one dinner and one cook. Weeks run from Monday to Sunday, and portions carry over from one to the next.
- A night has passed at midnight in the household's time zone. Nights can be taken up to 365 days ahead.
- A night may reopen if the server's clock is set back.
- A new time zone takes effect at once, with no question.
- The time zone can't be changed to one in which a dinner that has passed is still to come. The organizer is asked to wait until that day is over there too.
- A dish leaves 0 to 24 spare portions. They keep for 1 to 7 days in the fridge. Monday's dish that keeps for 2 days can be used on Tuesday and Wednesday.
- A cook is the judge of their food, and may raise its keeping days after they've run out.
- A dish is saved even if its preview is out of date, since its cook is saying what's really there.
- A renamed dish keeps its claims, and alerts nobody. Those who claimed it are shown the name that it had when they open their night. To cook something else, a cook calls the dish off.
- A cook can claim portions before they've chosen a dish.
- The news of doing without names the dish whose claim was dropped.
- If a dish's keeping days are cut, the dinners that are now too late are short, and their portions are free for others.
- If a dish is called off, or its night is freed, those who claimed it are short. A new dish on that night doesn't fill their claims, but claiming it replaces them. Otherwise such a claim can be dropped, but not lowered.
- Calling off a dish keeps its cook's own claims. Freeing a night gives them back. Handing a night over keeps its dish and its claims.
- A cook can still correct a dish after its night. A dinner that was short when it passed stays marked as short.
- The organizer corrects a leaver's passed dish with the same preview and limits that its cook had. The night keeps its cook, and the news names the organizer. If that cook rejoins, it's theirs alone again.
- What's typed about a dish and not saved stays on that device, for that account, until it's saved or discarded. It's listed beside the week, and is back when its night is opened.
- When someone leaves or is removed, their dinner tonight goes to the organizer if it has a dish or a claim, with both, whatever the hour. Otherwise it's freed, as their later nights are. A later night whose dish is already in the freezer, as it can be after a move to a time zone further west, goes to the organizer too. The household gets a new link.
- When the last person leaves, the household is deleted. If someone becomes the last while they're confirming, or stops being the last, that press changes nothing and tells them why.
- A household's latest 20 changes are listed for everyone in it, and older ones are forgotten.
- The news gives each day as weekday, day and month, even in this week, and says which night each dish or batch is from. Older news keeps its words.
- The news of a leaving lists each dinner that's now shorter, once and earliest first, with all that it's now short by. It leaves out the nights that were freed, and any dinner that got back as much from those as it lost.
- The news doesn't say that a lowered claim ended a shortage.
- The organizer can give a week's free nights to whoever had them the week before.
- A week in which every dish keeps for seven days may be cramped on a phone.
- A week's totals count all that's drawn in it, so fresh portions that cross from one week to the next are counted in both. A frozen portion counts as passed on only in the week that eats it.

The freezer:
- A dish's unclaimed portions can be frozen from its night to its last keeping day. They make one batch, which has the dish's name and note as they are now.
- "Freeze" goes by the saved dish, and not by an unsaved edit.
- A batch's unclaimed portions can be put back up to and including the dish's last keeping day, and then count as never frozen.
- A frozen claim is separate from a fresh one on the same dish, and follows the same rules. Neither makes up for the other.
- Portions that passed dinners ate can't be taken out. Tonight's can, until midnight.
- Someone who takes portions out is told each dinner that would be shorter, and all that it would then be short by. If either is different when they confirm, nothing is taken. Other changes don't stop them.
- A batch is on the Freezer page while it has portions that are neither eaten nor taken out, up to and including its use-by date. After that date it can't be changed.
- The week draws one arrow from the freezer to each of its own seven dinners that claims any, however many batches they're from.
- A batch's unclaimed portions are under "Nobody will eat" only in the week of its use-by date.
- The news of freezing, putting back or taking out lists each dinner that's now shorter, and each that has recovered. The news of freeing a night includes any dinner that got its frozen portions, however much later.

Moving a dinner:
- A move may put a claim out of reach, so that its dish is cooked too late for it, or doesn't keep until then. The claim stays and is short, its portions are free for others, and it counts again if a move brings it back in reach. It can be lowered or dropped.
- The week only draws a fresh claim's arrow if its dish is on one of the seven nights before.
- A move may leave someone short, since a dish can pass a dinner that claims it, and a dinner can overtake another. Its warning and its news go by each dinner's total.
- A dish whose frozen portions have all been put back can be moved.
- A cook whose move would make any dinner shorter, even their own, is told each one and all that it would be short by, and has to confirm. If that's different by then, or the night has another dish, nothing moves. Other changes don't stop them.
- The news of a move lists each dinner that's now shorter, and each that has recovered.
- A dish may move to a night whose last dish was called off. A dinner that claimed both keeps both claims, and is still short of the old one, until its cook does without that one, or claims 1 or more of the new one. Meanwhile only the new one has an arrow.
- A dinner that passed before a dish that it claimed was cooked says so, whatever becomes of that dish.
- The free nights up to a week either side are offered as buttons, and any other is chosen by its date.
- Unsaved edits to a dish move with it. What's typed for a night that has no dish yet stays with that night.
