# Reviews

Of the bugs below, only 3 is still there. The owner has answered the questions, and NOTES.md has those answers.

## 8 January 2027, after moving dinners (e8fa572)

I read the server, the shared code and the page, and looked hardest at moving.

- **On the built server:** moves by a visitor, a stranger and the organizer, a repeated move, odd dates and text, 100 races for one night, eight kills amid moves, and a year of dinners with seven claims each. No dinner or claim was lost, and a move took under 10 ms.
- **In scenes:** late, lost and repeated moves with an unsaved edit, a double click, midnight with the picker open, a new time zone, a cook who leaves, offline screens, and moves that meet the freezer or a called-off dish. I also ran random clicks, and looked at a phone's screen.

I saw four bugs, all in rare cases. None broke the ticket's two "must hold" rules.

Each case starts on Monday 1 March 2027. "The ticket's week" has Ann's Roast that night (6 spare, for 4 days), Bo's Tacos on Wednesday (2 spare, claiming 2 Roast) and Cy's Soup on Friday (claiming 3 Roast and 1 Tacos).

### Bugs

**1. A claim or an edit from an out-of-date screen is saved on another dinner.**
- Input: in the ticket's week, Bo also has a Pie on Tuesday and a Curry on Thursday. He opens Tuesday on a device that then goes offline. On another, he moves the Pie to Sunday and the Curry to Tuesday. On the first, which still shows the Pie, he presses "Claim 1 of Roast", and it comes back online.
- Right answer: it's refused, and he's told why, as a stale move or freeze is. He claimed for the Pie, and the ticket makes claims part of the dinner.
- What it did: the Curry got the portion, and the Pie has no claim.
- An edit does the same if the two dishes were entered alike. Bo has "Pasta", with 2 spare, on both Wednesday and Sunday. Offline, he types the note "Has nuts" on Wednesday's. Elsewhere, he moves that one to Thursday, and Sunday's to Wednesday. He saves, and comes back online. The note is saved on the other Pasta, and the one with nuts has none. NOTES.md says that unsaved edits move with their dish.

**2. "Do without" on one called-off dish drops another's claim too, and the news names the wrong one.**
- Input: in the ticket's week, Ann plans Fish for Thursday with 2 spare, and the Soup claims both. Ann frees Thursday. Bo moves the Tacos there, and calls them off. Cy opens Friday, where the Fish and the Tacos each have a "Do without", and presses the Fish's.
- Right answer: the Soup is still 1 short of the Tacos, and the news says that she dropped the Fish. NOTES.md keeps each shortage until its cook does without it or sets their claim.
- What it did: both claims went, and the Soup was no longer short. The news said "Cy dropped a claim on Thursday's Tacos for Friday 5 March."
- If Bo doesn't call the Tacos off, the same press drops just the Fish. But the news says "Cy claimed 1 of Thursday's Tacos for Friday 5 March.", though that claim didn't change.

**3. A batch lists a dinner that never claimed it.**
- Input: Ann cooks a Roast tonight, and freezes its 2 spare portions. Cy's Pie on 10 March claims both, and she moves it to 31 May. Ann puts both back, calls off the Roast, enters Fish with 3 spare, and freezes those. Cy moves the Pie back to 10 March.
- Right answer: the Fish is claimed by "No coming dinner". The Pie's claim is on the Roast, and its own night rightly says "the frozen Roast was called off".
- What it did: the Freezer page's row for the Fish has 3 left, 3 unclaimed, and "Pie on Wednesday 10 March, 0 of 2" under "Claimed by". Monday's night lists the Pie under the Fish's batch too.

**4. The news of a claim points to the wrong dish once its dinner has moved far away.**
- Input: in the ticket's week, Ann plans a second Roast for Monday 15 March, with 3 spare. Bo moves the Tacos to Wednesday 17 March, and lowers their claim on the first Roast to 1.
- Right answer: the news says that it's the Roast from 1 March, as the Tacos' own night does.
- What it did: it said "Bo claimed 1 of Monday's Roast for Wednesday 17 March." That reads as a claim on the Roast of two days before, which nobody has claimed.

### For the owner to decide

**Should a cook be warned when a move takes a portion from a dinner that also gains one?** In the ticket's week, Bo moves the Tacos to Saturday, so the Soup is 1 short of Tacos. Cy raises its Roast to 5, and gets all 5. Bo moves back to Wednesday, which gives the Soup its Tacos and cuts its Roast to 4. Bo isn't asked, and the news doesn't mention Friday, since the Soup is 1 short either way. So Cy loses a portion that she had, and no message says so. NOTES.md only promises a warning for a dinner that's "shorter", but its first open question says that the cook is told who loses.

**Should a dish that has been frozen be movable once its portions are put back?** This bears on NOTES.md's second open question. Ann cooks a Roast that keeps for 2 days, and freezes some, which shows that it's cooked. At 23:00 she puts them back and moves it to 20 March, and Bo can then claim all of it as fresh for 22 March. The ticket allows this for any dinner tonight, and nothing asks whether it has been cooked already.

## 8 January 2027, a second review, away from moving (5e87f67)

I read the server, the shared code and the page, and tried what the review above didn't: accounts, invitations, leaving, the news, unsaved edits and the saved data.

- **On the built server:** data saved by the first build (51ca280) and opened by this one, with two names alike in it. Going back to that build, two servers on one folder, a missing or linked folder, and a log that was cut short or damaged. Signing up twice, changing a password, a call from another site, and 2,400 steps in which eight callers at once claimed, froze, put back, took out, left and rejoined. No portion was promised twice. The server either opened its data whole or refused to start.
- **In scenes:** a page left open over midnight, unsaved edits that meet another save, a hand-over, a sign-out or an ended session, a lost reply to "Take out", odd names and addresses, and 90 batches with over 1,100 claims on them. I also looked at crowded weeks in Chromium.

I saw three more bugs, numbered on from those above. I didn't try those four again.

Each case starts on Monday 1 March 2027, in UTC, and Ann is the organizer. "The Roast week" has her Roast that night (6 spare, for 3 days), Bo's Tacos on Tuesday (claiming 2) and Cy's Soup on Thursday (claiming 3).

### Bugs

**5. "Leave" on an out-of-date screen leaves, or deletes, another household.** This is rare, but it loses data.
- Input: Ann lives alone in "Test", and has its Household page open on a device that goes offline. On another, she leaves "Test", sets up "Elm Street", plans a Roast and freezes 3 of it. On the first, which still shows "Test", she presses "Leave this household" and confirms, and it comes back online.
- Right answer: nothing changes, and she's told why. She was warned about "Test", and NOTES.md says that a household is only deleted by someone who was warned that it would be.
- What it did: Elm Street was deleted, with its plan and its freezer.
- It's the same with no outage, if the question is left open in a hidden tab meanwhile. The page behind it then changes to Elm Street, and the question stays.
- An ordinary housemate can do it too. Bo is removed from Ann's house, joins Di's, and plans Tacos that Di's Thursday claims 2 of. He confirms "Leave" on a screen that still shows Ann's house. He left Di's, his night was freed, and her Thursday was 2 short.

**6. The news of editing or calling off a dish in another week reads as this week's.** Unlike bug 4, this needs no move, and any household that plans ahead will meet it.
- Input: in the Roast week, Ann plans another Roast for Monday 15 March, with 4 spare, and Cy's Soup on Thursday 18 March claims 3. Ann cuts that Roast to 1, and then calls it off.
- Right answer: the news says that it's the Roast on 15 March, and that 18 March is short, as the news of planning it gave a date. Nothing has happened to this week.
- What it did: beside this week, which has a Roast tonight and no meal short, it said "Ann changed Monday's Roast to 1 spare, good until Thursday", and then "Ann called off Monday's Roast", with "Thursday is now 3 short". Only Cy's own alert had the date.
- A correction does the same. On Monday 8 March, Ann cooks a Roast with 2 spare, and corrects last week's to 8. The news said "Ann changed Monday's Roast to 8 spare, good until Thursday", of food that went off four days ago.

**7. A housemate who opens their own household's link is told to leave it.**
- Input: in the Roast week, Bo opens the link that he joined by, as he might to find the app again. It says "There's a seat for you", and he presses "Join Ann's house".
- Right answer: he's told that he already lives there, or is shown the week.
- What it did: it said "You're already in a household. Leave that one first." Doing that freed his night, with its Tacos and their claim, and ended the link. Opening it again said "That link no longer works".

### For the owner to decide

**Should the organizer be warned when a new time zone ends tonight's dinner?** In the Roast week, on Tuesday at noon, Ann picks Pacific/Auckland by mistake, and is told "Saved". Tuesday has now passed, so Bo can't drop his claim, and its portions count as eaten. She can't change back until midnight, by your rule that a passed dinner can't be brought back. There's no question first, and no news to tell Bo why.

**Should saving a dish be refused if its preview is out of date?** In the Roast week, Ann types 5 spare and reads "No other dinner gains or loses a portion". Her device is offline while Cy raises the Soup to 4. She saves, comes back online, and Thursday is 1 short. The news says so afterward. Calling off, freeing, taking out and moving are all refused when their warning has changed.

**Should "Freeze" wait for an unsaved edit?** In the Roast week, Ann raises the Roast to 10 and saves. After cooking she types 7, so her night says "Nobody will eat 2". Just below, "Freeze" is still set to 5, from the saved dish. She presses it and saves, and Thursday is 3 short. The preview does warn of that once she has frozen them, and she can put them back.

**Does a crowded week have to fit a narrow phone?** With a dinner every night that leaves a portion unclaimed for 7 days, and one frozen claim, the arrows take 218 of a phone's 360 pixels. A dish's name gets 41, so "Lasagne" is broken in two, and the drawing is over five screens long. With 3 keeping days it reads well.
