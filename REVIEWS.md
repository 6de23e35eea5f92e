# Reviews

## 8 January 2027, after moving dinners (e8fa572)

I read the server, the shared code and the page, and looked hardest at moving.

- **On the built server:** moves by a visitor, a stranger and the organizer, a repeated move, odd dates and text, 100 races for one night, eight kills amid moves, and a year of dinners with seven claims each. No dinner or claim was lost, and a move took under 10 ms.
- **In scenes:** late, lost and repeated moves with an unsaved edit, a double click, midnight with the picker open, a new time zone, a cook who leaves, offline screens, and moves that meet the freezer or a called-off dish. I also ran random clicks, and looked at a phone's screen.

I saw four bugs, all in rare cases. None broke the ticket's two "must hold" rules.

Each case starts on Monday 1 March 2027. "The ticket's week" has Ann's Roast that night (6 spare, for 4 days), Bo's Tacos on Wednesday (2 spare, claiming 2 Roast) and Cy's Soup on Friday (claiming 3 Roast and 1 Tacos).

### Bugs

**1. A claim or an edit from an out-of-date screen is saved on another dinner.**
- Input: in the ticket's week, Bo also has a Pie on Tuesday and a Curry on Thursday. He opens Tuesday on a device that then goes offline. On another, he moves the Pie to Sunday and the Curry to Tuesday. On the first, which still shows the Pie, he presses "Claim 1 of Roast", and it comes back online.
- Right answer: it's refused, and he's told why, as a stale move or freeze is. He claimed for the Pie, and the ticket makes claims part of the dinner.
- What it did: the Curry got the portion, and the Pie has no claim.
- An edit does the same if the two dishes were entered alike. Bo has "Pasta", with 2 spare, on both Wednesday and Sunday. Offline, he types the note "Has nuts" on Wednesday's. Elsewhere, he moves that one to Thursday, and Sunday's to Wednesday. He saves, and comes back online. The note is saved on the other Pasta, and the one with nuts has none. NOTES.md says that unsaved edits move with their dish.

**2. "Do without" on one called-off dish drops another's claim too, and the news names the wrong one.**
- Input: in the ticket's week, Ann plans Fish for Thursday with 2 spare, and the Soup claims both. Ann frees Thursday. Bo moves the Tacos there, and calls them off. Cy opens Friday, where the Fish and the Tacos each have a "Do without", and presses the Fish's.
- Right answer: the Soup is still 1 short of the Tacos, and the news says that she dropped the Fish. NOTES.md keeps each shortage until its cook does without it or sets their claim.
- What it did: both claims went, and the Soup was no longer short. The news said "Cy dropped a claim on Thursday's Tacos for Friday 5 March."
- If Bo doesn't call the Tacos off, the same press drops just the Fish. But the news says "Cy claimed 1 of Thursday's Tacos for Friday 5 March.", though that claim didn't change.

**3. A batch lists a dinner that never claimed it.**
- Input: Ann cooks a Roast tonight, and freezes its 2 spare portions. Cy's Pie on 10 March claims both, and she moves it to 31 May. Ann puts both back, calls off the Roast, enters Fish with 3 spare, and freezes those. Cy moves the Pie back to 10 March.
- Right answer: the Fish is claimed by "No coming dinner". The Pie's claim is on the Roast, and its own night rightly says "the frozen Roast was called off".
- What it did: the Freezer page's row for the Fish has 3 left, 3 unclaimed, and "Pie on Wednesday 10 March, 0 of 2" under "Claimed by". Monday's night lists the Pie under the Fish's batch too.

**4. The news of a claim points to the wrong dish once its dinner has moved far away.**
- Input: in the ticket's week, Ann plans a second Roast for Monday 15 March, with 3 spare. Bo moves the Tacos to Wednesday 17 March, and lowers their claim on the first Roast to 1.
- Right answer: the news says that it's the Roast from 1 March, as the Tacos' own night does.
- What it did: it said "Bo claimed 1 of Monday's Roast for Wednesday 17 March." That reads as a claim on the Roast of two days before, which nobody has claimed.

### For the owner to decide

**Should a cook be warned when a move takes a portion from a dinner that also gains one?** In the ticket's week, Bo moves the Tacos to Saturday, so the Soup is 1 short of Tacos. Cy raises its Roast to 5, and gets all 5. Bo moves back to Wednesday, which gives the Soup its Tacos and cuts its Roast to 4. Bo isn't asked, and the news doesn't mention Friday, since the Soup is 1 short either way. So Cy loses a portion that she had, and no message says so. NOTES.md only promises a warning for a dinner that's "shorter", but its first open question says that the cook is told who loses.

**Should a dish that has been frozen be movable once its portions are put back?** This bears on NOTES.md's second open question. Ann cooks a Roast that keeps for 2 days, and freezes some, which shows that it's cooked. At 23:00 she puts them back and moves it to 20 March, and Bo can then claim all of it as fresh for 22 March. The ticket allows this for any dinner tonight, and nothing asks whether it has been cooked already.
