# Reviews

## 2027-01-08, at de34992
Two small bugs, both in reminders. I found none in who holds an item, its dates, its line, keeping it longer or who sees what.

### Bugs
1. **After a long stop, the late reminder is sent twice.**
   - Input: Bo has Ann's sling until March 10, in a UTC class. The server is stopped at 8 am on March 7, before his three-day reminder, and started at 7 am on March 11.
   - Right answer: Bo and Ann are each told once that it's late. NOTES.md gives one such reminder, on the day after the date.
   - What it did: Bo got "“Sling” was due back with Ann on March 10." at 7 am and again at 9 am. With the server stopped from March 1, Ann's "…and is still with Bo." was seen twice too.
2. **On the day that the clocks go forward, a promise's reminder is an hour late.**
   - Input: the class is in America/New_York. At noon on March 12, 2027, Ann says yes to Bo, who doesn't confirm.
   - Right answer: he's reminded at 9 am on March 14. NOTES.md says "at 9 am two days after the day of the yes".
   - What it did: he had no reminder at 9:55, and had one by 10:05. After a yes on March 13, he had it by 9:05 on the 15th.

### For the owner to decide
README.md or NOTES.md names each of these, and you've ruled on 1 to 3 before. I saw each happen.
1. **An owner who never confirms traps the borrower.** Bo has Cy's bath, and Ann removes Cy. Bo can't leave the class until Cy says that it's home. Removing Bo is no way out, since a parent who is settling up can't start or join a class.
2. **A disabled organiser stays the organiser,** so nobody can remove her or any other parent.
3. **Having 20 requests can cost a parent their place.** Cy's turn comes, and he's refused until he takes one back. If he doesn't in time, he loses his place. The update about his turn doesn't warn him.
4. **A parent who was passed an item often can't keep it longer.** Cy takes it from Bo until Bo's April 1, which is the date that the form suggests. His screen says "Home by June 1", with no button and no word on asking Ann. This is the open question in NOTES.md.
5. **An unanswered request holds up a line.** Cy asks in his turn, and Bo never answers. Twenty days later it's still kept for Cy, and nobody else can ask.

I didn't rebuild the class with 500 loans on every item, where README.md says that the board is refused. Filling it takes hours.

### What I tried
- **On the built server:** a visitor, a stranger, a classmate and the owner each trying to keep an item longer; forged conditions; dates from year 0 to 9999; line breaks and markup in a name; a path as the time zone; a 101st parent; 99 requests with the longest messages on one item; and a kill and a restart.
- **Races and repeats:** 40 races of two "Keep it longer" calls, a recall and a join, none of which let the date move along with another winner. Keeping an item longer 300 times sent its owner 100 emails.
- **Size:** slow/crowded_class.py, whose removal took 1.5 seconds.
- **In simulated time:** 40 random walks of 24 days each, with five parents, several items, removals and stops of up to four days. None got a server error.
- **On the page:** lost, late and repeated calls; a removal or more time while a form is open; one decision straight after another; a turn running out in an open tab; and a phone's width.
- **The proofs:** in a scratch copy, `stet prove` still passed when the lists showed hidden items, and when a removal crashed on an item called "Junk". The committed code does neither, but README.md read as if both were ruled out by proof.

## 2027-01-08, a second look, at 6a07c70
The code is the same as above, so that review's findings still stand. I found two more small bugs, both in how the page shows names, and none in the server.

### Bugs
1. **The Lending list shows the chain of hands in the wrong order if two names in a row are written right to left.**
   - Input: Ann lends her sling to مريم (Maryam), who passes it to فاطمة (Fatima). Ann opens Lending in Chromium.
   - Right answer: the arrows lead from "You" to Maryam and then to Fatima. SPEC.md has the owner shown the chain of hands.
   - What it did: they lead from "You" to Fatima and then to Maryam, so the chain ends at a parent who no longer has it. The headline beside it rightly says that it's with Fatima. This shows only on the screen, since the page's text is in the right order.
2. **A long name cuts off a tile on the board, and the button that gives an item back.**
   - Input: the window is 360 pixels wide. A parent called "Bartholomew Okonkwo-Lindqvist (Theodore's dad)" has his turn for Ann's cot, and she opens the board. He then presses "Give it back" on a bath, whose owner is "Annabel Featherstonehaugh-Cholmondeley (Ivy and Rose's mum)".
   - Right answer: both can be read, since a name may have 100 characters.
   - What it did: his name ran off the tile, and so did the cot's date and "Can be passed on". The button read "-Cholmondeley (Ivy and Rose's mum)", with no "Tell". At 375 pixels, "Charlotte Robinson (Oliver's mum)" is long enough to run off a tile.

### For the owner to decide
I saw each of these happen. NOTES.md allows for 1 to 4, or can be read that way.
1. **A parent in line isn't told when a promise falls through.** Ann's sling is open to all, and she promises it to Bo. Cy joins the line, and Bo withdraws. Cy gets no turn and no update, and Di, who never waited, borrows it until June 1.
2. **Asking for an item back ends its promise, and the holder's update doesn't say so.** Bo has promised Ann's sling to Cy. Ann asks for it back, and then says that there's no hurry. Cy is told that it isn't coming. Bo is told just those two things that Ann said, so he may think that Cy still has it next.
3. **A parent can lose their place through no choice of theirs.**
   - The server is stopped a minute into Cy's turn, for three days. When it starts, he has lost his place.
   - On March 1 Cy is told that he has until March 2, when the offer ends, so he'd keep his place by doing nothing. Ann gives the holder more time. Cy isn't told, and loses it.
4. **A removed parent who has nothing out is never told.** Cy gets no update or email, his cot's listing is deleted, and his board turns into "Find your class".
5. **An invitation link does nothing, and doesn't say why, for a parent who is in another class.** Ed has started a class of his own. Ann's link takes him to his own board.

### What I tried
- **In Chromium, against the built server:** an invitation link through signing in; plain HTTP under a local network's name; nine tabs, and signing out in one; other languages and time zones; dark mode; and long and Arabic names. A tab left alone for a minute made two requests.
- **In simulated time:** reloading, going Back and losing a reply with a form half filled in; one description or set of conditions edited in two tabs; search; and lapses and reminders in seven zones, four of which change their clocks around midnight. Those all came on the right day, and I didn't check the hour.
- **Mail, through a relay on this machine:** a refused, full, deferred or hanging mailbox held up nobody else, and deferred and hung mail arrived after a restart. Also addresses with capitals, accents or an apostrophe, and SMTP commands in an item's name.
- **Accounts:** staff inviting or deleting an existing parent or an invited admin, and signing up with an invited or taken address.
- **Saved data:** the build at 7464055 filled a class, and today's showed the same items, requests, promises and updates. Going back to the old build, a second server on one folder, and a journal that was cut short, emptied or altered were each refused.
- **Size:** with 100 parents and 4,800 items on offer, the board's query took 0.04 seconds, and the page took 6 to draw on a busy machine.
- **Not tried:** out/backup, since `stet deploy docker` doesn't run with this copy of Stet, and the class with 500 loans on every item.
