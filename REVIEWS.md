# Reviews

## 2027-01-08, at de34992
Two small bugs, both in reminders. I found none in who holds an item, its dates, its line, keeping it longer or who sees what.

### Bugs
1. **After a long stop, the late reminder is sent twice.**
   - Input: Bo has Ann's sling until March 10, in a UTC class. The server is stopped at 8 am on March 7, before his three-day reminder, and started at 7 am on March 11.
   - Right answer: Bo and Ann are each told once that it's late. NOTES.md gives one such reminder, on the day after the date.
   - What it did: Bo got "“Sling” was due back with Ann on March 10." at 7 am and again at 9 am. With the server stopped from March 1, Ann's "…and is still with Bo." was seen twice too.
2. **On the day that the clocks go forward, a promise's reminder is an hour late.**
   - Input: the class is in America/New_York. At noon on March 12, 2027, Ann says yes to Bo, who doesn't confirm.
   - Right answer: he's reminded at 9 am on March 14. NOTES.md says "at 9 am two days after the day of the yes".
   - What it did: he had no reminder at 9:55, and had one by 10:05. After a yes on March 13, he had it by 9:05 on the 15th.

### For the owner to decide
README.md or NOTES.md names each of these, and you've ruled on 1 to 3 before. I saw each happen.
1. **An owner who never confirms traps the borrower.** Bo has Cy's bath, and Ann removes Cy. Bo can't leave the class until Cy says that it's home. Removing Bo is no way out, since a parent who is settling up can't start or join a class.
2. **A disabled organiser stays the organiser,** so nobody can remove her or any other parent.
3. **Having 20 requests can cost a parent their place.** Cy's turn comes, and he's refused until he takes one back. If he doesn't in time, he loses his place. The update about his turn doesn't warn him.
4. **A parent who was passed an item often can't keep it longer.** Cy takes it from Bo until Bo's April 1, which is the date that the form suggests. His screen says "Home by June 1", with no button and no word on asking Ann. This is the open question in NOTES.md.
5. **An unanswered request holds up a line.** Cy asks in his turn, and Bo never answers. Twenty days later it's still kept for Cy, and nobody else can ask.

I didn't rebuild the class with 500 loans on every item, where README.md says that the board is refused. Filling it takes hours.

### What I tried
- **On the built server:** a visitor, a stranger, a classmate and the owner each trying to keep an item longer; forged conditions; dates from year 0 to 9999; line breaks and markup in a name; a path as the time zone; a 101st parent; 99 requests with the longest messages on one item; and a kill and a restart.
- **Races and repeats:** 40 races of two "Keep it longer" calls, a recall and a join, none of which let the date move along with another winner. Keeping an item longer 300 times sent its owner 100 emails.
- **Size:** slow/crowded_class.py, whose removal took 1.5 seconds.
- **In simulated time:** 40 random walks of 24 days each, with five parents, several items, removals and stops of up to four days. None got a server error.
- **On the page:** lost, late and repeated calls; a removal or more time while a form is open; one decision straight after another; a turn running out in an open tab; and a phone's width.
- **The proofs:** in a scratch copy, `stet prove` still passed when the lists showed hidden items, and when a removal crashed on an item called "Junk". The committed code does neither, but README.md read as if both were ruled out by proof.
