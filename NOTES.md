# Notes

## Open questions
- **How does a class get rid of someone who has an item out? Decide this before a release.** Here nobody can be removed while they hold someone's item or one of theirs is out. So a stranger with the code can join twice, lend themselves something, and stay for good, seeing the board and every new code. The alternative is to remove them anyway, which has to delete a chain of hands, or leave an item with someone outside the class.
- **Where does an item go when an onward loan ends?** The brief doesn't say. Here it goes straight home to its owner, and never back up the chain, since each earlier borrower has finished with it.
- **May an owner change their mind while an item is out?** Here they can give more time, or ask for it back early, which stops it being passed on. They can't shorten a loan or rewrite the conditions that a borrower agreed to.
- **Who is in a class?** The brief names nobody in charge. Here any parent can start a class, and whoever has its code can join it.
- **What if an owner is gone while their item is out,** as when staff disable their account? Here only the owner can confirm that it's home, so its holder can't leave the class, or join another, until then. The same goes if an owner just won't confirm. A disabled parent's other things stay on the board, and a disabled organiser stays the organiser. The alternative is for the organiser or staff to close the loan, but the brief lets only the receiver change the holder.
- **Should more time rewrite the loans that are over?** Here it does, so that no loan ends later than the one it came from. An earlier borrower's line in the chain can then show a date that they never agreed to. The alternative is to record a new loan from the owner.

## Rules that always hold
Lending
- No onward loan ends later than the loan it came from, and no loan ends later than the owner's return date.
- Nothing is passed on, or offered on, if its owner forbade that.
- Only its owner asks for an item back, or takes that back. Meanwhile it isn't offered or passed on.
- Every item has exactly one holder.
- The holder changes only when the receiving parent confirms: the one it was promised to, or its owner.
- A new loan is the one that was promised. It runs from the day that it's confirmed to the date that was asked for, or to the giver's own date if that's sooner.
- Only the holder can offer an item or promise it, and only to a parent who asked for it.
- Nobody can ask in someone else's name, for what isn't on offer, or for longer than it's offered.
- Only the holder turns down a request, calls off a promise, takes an item off the board or says that they're bringing it home. Otherwise an offer, a request or a promise ends only if its asker withdraws or leaves, its date passes, the owner asks for the item, or the item changes hands, which closes them all.
- Only the owner sets an item's conditions. While it's out they stay as they were, except that the owner can give more time.
- Nobody's loan is made shorter than they agreed to, and only the owner makes one longer.
- Nobody is ever dropped from an item's chain of hands.
- An item never changes owner or class. Only its owner describes or removes it, and it can't be removed while it's out.
- Nobody leaves a class, or is removed, while they hold someone's item or one of theirs is out.

Who may see and do what
- **A visitor** can only sign in or create an account.
- **A parent with no class** can start one, or join one with its code. They see nothing of any class, and nor do the parents of another class.
- **A parent in a class** sees its code, the others' names, and each item with its owner, its conditions and who has it now. They can lend their own things, and ask for what's on offer.
- **A holder** sees where the item goes next, and who is asking for it. What an asker and the holder write to each other is for those two alone.
- **A borrower** also sees the chain of hands since the item last left home, until it's home again.
- **An owner** sees every chain that their item has ever been through.
- **A class's organiser** is whoever has been in it longest. Only they can change its code or remove another parent.
- **The site's staff and admins** look after accounts, and only they see email addresses. Their role shows them nothing of any class.

## Other rules
- A parent is in one class at a time.
- A day is a day in the time zone where the class was started, or in UTC if the server doesn't know that zone. An item is late from the day after its date.
- A return date is today or later, and at most three years away.
- An asker may choose an earlier date than the one on offer. That then limits every later loan in the chain.
- An offer, a request or a promise lapses once its date has passed.
- An item that's promised takes no new requests. Earlier ones wait in case the promise falls through.
- A decision about an item is refused if the screen that it came from is out of date, as when a request has arrived since. Saying yes or no to one parent depends only on that parent's request.
- An owner can confirm that an item is home at any time, even if its holder forgot to say that they were bringing it.
- More time goes to every loan in the current chain that would end sooner, and ends the owner's request to have the item back early.
- When a parent leaves a class or is removed, their items, those items' histories and their requests go too. Removing someone also changes the class's code.
- A holder is told whenever someone else ends a request or a promise, including by removing the asker from the class. Nobody is told when one lapses.
- Each parent keeps their latest 100 updates. Each is also emailed, unless they turn that off. But one parent's doings send another at most 100 emails in 24 hours, counted afresh after a restart. Reminders aren't limited.
- A holder is reminded on the morning three days before their date, if they have the item by then, and they and the owner are told the day after it.
- A parent can have up to 50 items.
- An item can be lent 500 times in all. After that, anyone who asks for it is told so, and its owner has to list it afresh.
