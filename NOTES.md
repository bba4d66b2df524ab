# Notes

## Open questions
None.

## Rules that always hold
Lending
- No onward loan ends later than the loan it came from, and no loan ends later than the owner's return date.
- Nothing is passed on, or offered on, if its owner forbade that.
- Only its owner asks for an item back, or takes that back. Meanwhile it isn't offered or passed on.
- When an owner's asking for an item back ends a promise, its holder is told so, and whose it was.
- Every item has exactly one holder.
- The holder changes only when the receiving parent confirms: the one it was promised to, or its owner.
- A new loan is the one that was promised. It runs from the day that it's confirmed to the date that was asked for, or to the giver's own date if that's sooner.
- Only the holder can offer an item or promise it, and only to a parent who asked for it.
- Nobody can ask in someone else's name, for what isn't on offer, or for longer than it's offered.
- Only the holder turns down a request, calls off a promise, takes an item off the board or says that they're bringing it home. Otherwise an offer, a request or a promise ends only if its asker withdraws or leaves, its date passes, the owner asks for the item, its owner or holder is removed from the class, or the item changes hands, which closes them all.
- Only the owner sets an item's conditions. While it's out they stay as they were, except that the owner can give more time.
- Nobody's loan is made shorter than they agreed to. An owner who needs an item sooner can only ask for it back.
- Besides the owner, only the borrower who has an item makes a loan longer, and only their own. That's *keeping it longer*, which never goes past the owner's return date or the loan that theirs came from.
- Nobody keeps an item longer while someone is in its line or its owner wants it back, or while it's late, on offer, promised, on its way home or unsettled.
- However the server is stopped and started, nobody's updates have the same reminder twice for one loan and one date.
- Nobody is ever dropped from an item's chain of hands.
- An item never changes owner or class. Only its owner describes or removes it, and it can't be removed while it's out. A removed owner's item goes, with its history, once they confirm that it's home.
- Nobody leaves a class by choice while they hold someone's item or one of theirs is out.

Lines
- Turns go in the order that parents joined, and during one nobody else can ask for the item or be promised it.
- Each parent in line gets one turn in an offer. Once all have had theirs, the offer is open to all, and stays so. New conditions or more time don't restart it.
- Nobody is overtaken. A parent joins at the back, by their own choice, and has one place. An item's owner and holder have none.
- A parent loses their place only by leaving the line or the class, being removed, receiving the item, or letting their turn run out while the offer goes on. A line closes only if its item goes or its owner is removed.
- When a promise falls through and anyone may ask, everyone in the item's line is told, but for the parent it was promised to. That starts no turn, and changes nobody's place.
- Only an item's owner and holder are shown who else is in its line, or whose turn it is. Someone who is settling up sees and hears nothing of any line.

Removing a parent
- Nothing that a parent does within the limits below can stop the organiser from removing them.
- A removed parent who holds someone's item, or has one of their own out, is *settling up*, and those are their *unsettled* items. When the last is home, they're a parent with no class.
- A removed parent learns nothing new of the class, and changes nothing in it, beyond their unsettled items.
- Removing a parent never changes who holds an item that's out, or its dates, or its chain.
- An unsettled item can only go home. The removal ends any offer, request or promise on it, and it can't be offered again while it's unsettled.

Who may see and do what
- **A visitor** can only sign in or create an account.
- **A parent with no class** can start one, or join one with its code, whoever they are. They see nothing of any class, and nor do the parents of another class.
- **A parent in a class** sees its code, the others' names, and each item with its owner, its conditions and who has it now. They see how many are waiting for it, their own place, and whether it's being kept for someone. They can lend their own things, ask for what's on offer, and join the line for what they can't ask for. But a removed owner's item is seen only by that owner and its holder.
- **A parent who is settling up** sees their unsettled items as before but for their lines, the class's name and their own updates, and nothing else of it. They're off its list of parents, and never become its organiser. They can't list or ask for anything, or start or join a class.
- **A holder** sees where the item goes next, and who is asking for it. What an asker and the holder write to each other is for those two alone.
- **A borrower** also sees the chain of hands since the item last left home, until it's home again.
- **An owner** sees every chain that their item has ever been through.
- **A class's organiser** is whoever has been in it longest. Only they can change its code or remove another parent.
- **The site's staff and admins** look after accounts, and only they see email addresses. Their role shows them nothing of any class.

## Other rules
- A parent is in one class at a time.
- A day is a day in the time zone where the class was started, or in UTC if the server doesn't know that zone. An item is late from the day after its date.
- An item goes straight home after an onward loan, and never back up the chain.
- The arrows in a chain of hands lead from left to right in the order that the item went, whatever script the names are in.
- In a window of 360 pixels or more, no name of a parent, an item or a class runs off a tile, a button, a dialog or the screen, or pushes anything else off. It wraps, except that it's shortened on a button, or if it has nowhere to break.
- A return date is today or later, and at most three years away.
- An asker may choose an earlier date than the one on offer. Whatever date they have when they pass it on limits every later loan in the chain, until the owner gives more time.
- Keeping an item longer takes effect at once, and can be done again, up to and including the day that it's due. The owner is told each time, and earlier borrowers aren't.
- A parent who was passed an item and took all the time on offer can't keep it longer, even if the owner's return date is later. Its owner can give them more time.
- "Keep it longer" is shown only when it would work. If there's time to gain but someone is waiting, the item's line says so. A parent who is settling up is told only that the item can only go home.
- An offer, a request or a promise lapses once its date has passed, and its asker is told at the class's midnight, or when the server next starts. That includes any that lapsed before such updates were sent.
- An item that's promised takes no new requests. Earlier ones wait in case the promise falls through.
- A decision about an item is refused if the screen that it came from is out of date, as when a request has arrived since. Saying yes or no to one parent depends only on that parent's request. Of a line, only the decider's own turn counts.
- A parent has until the end of the second day after being told of their turn, or of the offer if that's sooner, and is shown the sooner date. Once they ask, the turn lasts as long as their request or promise.
- Until they ask, the count on their own board, Borrowing list and item screen is of the days left to ask. Everyone else's stays a count to the item's date.
- A turn counts on the Borrowing tab while the next move is that parent's, so not while they wait for an answer.
- A parent who joins a line while turns are going gets one in that offer. One who joins after it has opened to all waits for the next, and so does one who has had their turn, leaves and joins again.
- A parent keeps their place if they say "Not this time", withdraw or are turned down, if their request or promise lapses or is called off, or if the offer ends before their time does, or with it. The next turn begins at once.
- Leaving a line during one's turn ends its request or promise. At any other time, a request stays.
- The holder is told when an empty line gets a parent. A parent in line is told when their turn begins, when it runs out, when the offer ends during it, when a promise falls through and leaves the item open to all, and when the line closes, even by a removal that they made themselves.
- An owner can confirm that an item is home at any time, even if its holder forgot to say that they were bringing it. Nobody else can, even if the owner is gone or unwilling.
- A disabled parent's things stay until the organiser removes that parent, and a disabled organiser stays the organiser.
- More time goes to every loan in the current chain that would end sooner, even one that's over, and ends the owner's request to have the item back early.
- When a parent leaves a class or is removed, their items at home, those items' histories, their requests and the promises made to them go too. Removing someone also changes the class's code.
- An unsettled item's holder can say that they're bringing it home, or take that back, and a removal leaves that as it was. Its owner can describe it, give more time, ask for it back and confirm that it's home. Both get its updates and reminders.
- A removal sends an update for each item that it leaves to be settled: to the removed parent, and to the other of its owner and holder if they're still in the class. Its askers are told that it isn't coming. Nobody is told of their own doing, so the organiser isn't, but for news of their own place in a line.
- Once everyone has left a class, its code stops working. Anyone who is settling up with it still can.
- A holder is told whenever someone else ends a request or a promise, including by removing the asker from the class. They aren't told when one lapses.
- A holder gets one update when the owner asks for an item back. If it was on offer or promised, that also says that it's off the board and that any requests have ended.
- Each parent keeps their latest 100 updates. Each is also emailed, unless they turn that off. But one parent's doings send another at most 100 emails in 24 hours, counted afresh after a restart. Reminders aren't limited.
- A holder is reminded on the morning three days before their date, if they have the item by then, and they and the owner are told the day after it. If it's promised, the first of those says to whom.
- A reminder that was missed while the server was stopped is sent when it starts, whatever the hour. If the item is late by then, only that is said.
- A promised parent who hasn't confirmed is reminded once, at 9 am two days after the day of the yes. Promises from before there were such reminders get none.
- A parent can have up to 50 items, 20 open requests counting promises, and 20 places in lines. A class can have 100 parents, not counting those who are settling up. Whatever is already over a limit stays.
- Having 20 requests doesn't open an item's line to a parent, and that limit holds during their turn.
- An item can be lent 500 times in all. After that, anyone who asks for it is told so, and its owner has to list it afresh.
