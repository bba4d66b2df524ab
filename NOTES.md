# Notes

## Rules that always hold
Lending
- No onward loan ends later than the loan it came from, and no loan ends later than the owner's return date.
- Nothing is passed on, or offered on, if its owner forbade that or has asked for it back.
- Every item has exactly one holder, who changes only when the receiving parent confirms: the one it was promised to, or its owner.
- A new loan is the one that was promised. It runs from the day that it's confirmed to the date that was asked for, or to the giver's own date if that's sooner.
- No loan is made shorter than was agreed, and nobody is dropped from an item's chain of hands.
- Besides the owner, only the borrower who has an item makes a loan longer, and only their own. They can't while someone is in its line or its owner wants it back, or while it's late, on offer, promised, on its way home or unsettled.
- Nobody can ask in someone else's name, for what isn't on offer, or for longer than it's offered.
- Only the holder offers an item, promises it, turns down a request, calls off a promise, takes it off the board or says that they're bringing it home. A promise goes only to a parent who asked.
- Unless the holder ends it, an offer, a request or a promise ends only if its asker withdraws or leaves, its date passes, the owner asks for the item, its owner or holder is removed from the class, or the item changes hands, which closes them all.
- Only its owner describes an item, removes it, sets its conditions, asks for it back or takes that back. While it's out it can't be removed, and the only change to its conditions is more time. It never changes owner or class.
- When an owner's asking for an item back ends a promise, its holder is told so, and whose it was.
- However the server is stopped and started, nobody's updates have the same reminder twice for one loan and one date.

Lines
- Nobody is overtaken. A parent joins at the back, by their own choice, and has one place. An item's owner and holder have none.
- Each parent in line gets one turn in an offer, in the order that they joined, and during it nobody else can ask for the item or be promised it. Once all have had theirs, the offer is open to all, and stays so. New conditions or more time don't restart it.
- A parent loses their place only by leaving the line or the class, being removed, receiving the item, or letting their turn run out while the offer goes on. A line closes only if its item goes or its owner is removed.
- When a promise falls through and anyone may ask, everyone in the item's line is told, but for the parent it was promised to. That starts no turn, and changes nobody's place.
- Only an item's owner and holder are shown who else is in its line, or whose turn it is. Someone who is settling up sees and hears nothing of any line.

Leaving and being removed
- Nobody leaves a class by choice while they hold someone's item or one of theirs is out.
- Nothing that a parent does within README.md's limits can stop the organiser from removing them.
- A removed parent who holds someone's item, or has one of their own out, is *settling up* until the last of those *unsettled* items is home. They learn nothing new of the class, and change nothing in it, beyond those items.
- Removing a parent never changes who holds an item that's out, or its dates, or its chain.
- An unsettled item can only go home, so the removal ends any offer, request or promise on it. A removed owner's item goes, with its history, once they confirm that it's home.

Who may see and do what
- **A visitor** can only sign in or create an account.
- **A parent with no class** can start one, or join one with its code, whoever they are. They see nothing of any class, and nor do the parents of another class.
- **A parent in a class** sees its code, the others' names, and each item with its owner, its conditions and who has it now. They see how many are waiting for it, their own place, and whether it's being kept for someone. They can lend their own things, ask for what's on offer, and join the line for what they can't ask for. But a removed owner's item is seen only by that owner and its holder.
- **A parent who is settling up** sees their unsettled items without their lines, the class's name and their own updates, and nothing else of it. They're off its list of parents, and never become its organiser. They can't list or ask for anything, or start or join a class.
- **A holder** sees where the item goes next, and who is asking for it. What an asker and the holder write to each other is for those two alone.
- **A borrower** also sees the chain of hands since the item last left home, until it's home again.
- **An owner** sees every chain that their item has ever been through.
- **A class's organiser** is whoever has been in it longest. Only they can change its code or remove another parent.
- **The site's staff and admins** look after accounts, and only they see email addresses. Their role shows them nothing of any class.

## Other rules
Dates
- A day is a day in the time zone where the class was started, or in UTC if the server doesn't know that zone. An item is late from the day after its date.
- A return date is today or later, and at most three years away. An asker may choose an earlier date than the one on offer.
- A borrower can keep an item longer more than once, up to and including the day that it's due. It takes effect at once, and the owner is told, but not earlier borrowers. "Keep it longer" is shown only when it would work. If there's time to gain but someone is waiting, the item's line says so.
- An owner's gift of more time goes to every loan in the current chain that would end sooner, even one that's over. It ends their request to have the item back early.

Lending
- An item that's promised takes no new requests. Earlier ones wait in case the promise falls through.
- An item goes straight home after an onward loan, and never back up the chain. Its owner can confirm that at any time, even if its holder forgot to say that they were bringing it.
- A decision about an item is refused if the screen that it came from is out of date, as when a request has arrived since. Saying yes or no to one parent depends only on that parent's request. Of a line, only the decider's own turn counts.

Turns
- A parent has until the end of the second day after being told of their turn, or of the offer if that's sooner. Once they ask, the turn lasts as long as their request or promise. When it ends, the next begins at once.
- Until they ask, their own screens count the days left to ask, and the turn counts on their Borrowing tab. Everyone else sees a count to the item's date.
- A parent who joins a line while turns are going gets one in that offer. One who joins after it has opened to all waits for the next, and so does one who has had their turn, leaves and joins again.
- Leaving a line during one's turn ends its request or promise. At any other time, a request stays.
- Having 20 requests doesn't open an item's line to a parent, and that limit holds during their turn.

Classes
- A parent is in one class at a time. When they leave it or are removed, their items at home, those items' histories, their requests and the promises made to them go too.
- An unsettled item's holder can say that they're bringing it home, or take that back. Its owner can describe it, give more time, ask for it back and confirm that it's home. Both get its updates and reminders.
- Once everyone has left a class, its code stops working. Anyone who is settling up with it still can.

Updates and reminders
- An asker is told that their request or promise has lapsed at the class's midnight, or when the server next starts.
- A holder is told when an empty line gets a parent, and whenever someone else ends a request or a promise, but not when one lapses. If the owner asks for the item back, one update says so, along with any offer and requests that this has ended.
- A parent in line is told when their turn begins, when it runs out, when the offer ends during it, and when the line closes. News of their own place in a line is all that anyone is told of their own doing.
- A removal sends an update for each item that it leaves to be settled: to the removed parent, and to the other of its owner and holder if they're still in the class. Its askers are told that it isn't coming.
- A holder is reminded at 9 am three days before their date, if they have the item by then, and that says who it's promised to, if anyone. They and the owner are told at 9 am on the day after the date. A promised parent who hasn't confirmed is reminded once, at 9 am two days after the day of the yes.
- A reminder that was missed while the server was stopped is sent when it starts, whatever the hour. If the item is late by then, only that is said.
- Each parent keeps their latest 100 updates. Each is also emailed, unless they turn that off. But one parent's doings send another at most 100 emails in 24 hours, counted afresh after a restart. Reminders aren't limited.

Names
- The arrows in a chain of hands lead from left to right in the order that the item went, whatever script the names are in.
- In a window of 360 pixels or more, no name of a parent, an item or a class runs off a tile, a button, a dialog or the screen, or pushes anything else off. It wraps, except that it's shortened on a button, or if it has nowhere to break.
