# Back Before the Next Baby

A lending board for the parents in a postnatal exercise class. An owner offers a sling or a bath with a return date, and says whether it may be passed on. A borrower who finishes early puts it back on the board for the time that remains, and the owner's conditions go with it. The owner sees the whole chain of hands, and the holder is told where it goes next, with reminders by email.

    stet run --watch    # serves it at http://127.0.0.1:8081, and prints any mail
    stet test           # checks the code and runs its tests
    stet prove          # proves the rules below
    stet accept         # records the stored types, after they change
    stet release        # writes a release of the server, with the page in it, to out/

It needs no settings, though the first two commands need Node 22.15 or later. Create an account with the code that's printed, start a class, and give the others its code. NOTES.md has the rules, and what was decided where the brief is silent.

## Keeping it longer
The borrower who has an item can move their own date later, without asking, and the owner is told. They can go as far as the owner's return date or, if the item was passed on to them, the end of the loan that it came from. They can't while anyone is in its line or its owner wants it back, or while it's late, on offer, promised, on its way home or unsettled.

## Waiting in line
A parent who can't ask for an item just now can join its line. Whenever it's put on the board, those in line each get a turn, in order, with until the end of the second day to ask. After that it's open to all. Only its owner and holder see who is waiting.

## Removing a parent
The organiser can remove any other parent. One who has an item out then settles up: they see only the items that have still to go home, and have no class once those are back.

## Limits
- Only an owner confirms that an item is home, even if they're gone or unwilling. Until they do, its holder can't leave the class or, if they were removed, start or join another.
- A disabled parent's things stay until the organiser removes that parent.
- A disabled organiser stays the organiser, so nobody can change that class's code or remove a parent.
- A class can have 100 parents, and each can have 50 items, 20 open requests and 20 places in lines. Whatever was already over a limit stays.
- A write can be 256 MiB, and leaving or removing can use 2 GiB of memory. A removal is one write, which all others wait for. Removing a parent who was offering on all 4,950 of the others' items took 2 seconds. With 500 loans in each item's history, which is the largest, it took 12 seconds, wrote 150 MB and brought the server to 1.5 GB. A server that hasn't the memory refuses it, and a class that was already over the limits may not fit.
- In that largest class, with its 2.5 million loans, the board and the Borrowing and Lending lists are refused for want of memory. The Class screen, at /class, still works.

## What's proved
These are proved for every mutation and job, and checked again on each write (src/item_rules.stet, src/line_rules.stet and src/class_rules.stet, with the proof in src/edits.stet):
- No change makes a loan end later than the one it came from, or than the owner's return date.
- No change passes an item on, or offers it on, if its owner forbade that or has asked for it back. Only the owner asks for it back, or takes that back.
- The holder changes only by the receiver's own action, and the receiver is the parent it was promised to, or its owner. There's always exactly one holder, who is the last borrower in the chain, or else the owner.
- Each new loan is confirmed by its own borrower, on a promise that hasn't lapsed. It runs from that day to the date that they asked for, or to the giver's date if that's sooner. A handover closes every request.
- Only the holder offers or promises an item, and only to a parent who asked in their own name, while it was on offer, for no longer than it was offered.
- Only the holder says that they're bringing an item home, or ends an offer, a promise or someone else's request. The exceptions are that an asker withdraws, leaves or is removed, a date passes, the owner asks for the item, its owner or holder is no longer in the class, or it changes hands.
- Only the owner describes an item or changes the conditions. While the item is out, the conditions change only by a later date.
- Besides the owner, only the borrower who has an item lengthens a loan, and only their current one. They never do so while someone is in its line or its owner wants it back, or while it's late, on offer, promised, on its way home or unsettled.
- While an item exists, no loan is dropped from its history or given an earlier date. It keeps its owner, and goes only from home, when its owner removes it, leaves or is removed from the class. The exception is that a removed owner's own action takes away one that was out.
- Only a class's parents change its items, but for a removed parent's own unsettled ones, and the server dropping what has lapsed. Nobody is put in a class by someone else, or moves ahead of an earlier joiner. Only the organiser removes another parent or changes the code, and the time zone never changes.
- No change lets anyone but the parent whose turn it is ask for an item or be promised it, or leaves a turn going once it's off the board. None puts an item's owner or holder in its line.
- Nobody loses their place in line by someone else's action, unless they or the item's owner are no longer in the class, the item goes, or their turn ran out before they had asked and before the offer did.
- Only a removal starts anyone settling up. Meanwhile they can't rejoin the class, or change its name, its code or its list of parents. Nobody joins a class that everyone has left.
- Removing a parent changes no loan, conditions or history of an item that's out. While it's unsettled, no change puts it on offer or lends it on.

These are proved of the functions that do the job today, so they don't cover a new export that goes round them:
- The check of who may do what to an item refuses just what `may` in src/access.stet forbids, and nothing else.
- An offer, a request or a promise lapses when its date has passed, and no sooner.
- A parent joins a line at the back, and taking one out leaves the rest in order. Each turn goes to the first in line who hasn't had one in that offer, and there's none only once all have. That the mutations take these steps at the right times is checked on each write, as below.
- Removing a parent is refused only if the caller isn't the organiser, or names themselves or someone who isn't in the class. This doesn't cover the checks on each write that are listed below, or the server's memory and time.
- Leaving succeeds only if it leaves the parent owning and holding nothing in the class.
- The reply to an item's screen, even a refusal, is the same whatever is hidden from its viewer: other people's requests and messages, who was promised the item, the note about bringing it home, the chains, who else is in line and whose turn it is, and all of the line for someone who is settling up. It's the same whether or not the item exists for someone outside the class, for a removed parent unless it's one of their unsettled items, and, if its owner was removed, for anyone but them and its holder (src/privacy.stet). A promise's date isn't counted as hidden, and nor is how long a reply takes. Nor is when a turn ends, so one that outlasts its days shows that its parent has asked.

It's also proved that only two functions, besides the rules and the checks below, can open a stored item or update, and only for the class or the parent that they're given. An item that's hidden from a parent is read on their behalf only to save a change, to remove an item, to clear up or to settle up.

The proofs take Stet's store and sign-in on trust. The rules and the mutations get the class's date from one function, `Class.date_at`, which is only tested.

## What's checked as it runs
- On each write, and on all the rows when a release finds data that wasn't checked: every item is within its owner's conditions, and its owner and holder are in its class, or settling up while it's out. Nobody is settling up with nothing to settle, and a removal leaves no offer or request on an unsettled item. A release won't start on data that breaks those.
- On each write: only staff set someone else's name, no item's history grows past 500 loans, and no class grows past 100 parents.
- On each write: a parent joins a line only at the back and by their own action, nobody is overtaken, nobody's turn is cut short, turns go in the order that parents joined, one each, and an offer that has opened to all stays so.

## What's only tested
- That a fair request succeeds and does what was asked, and that each parent is shown all that they should be. src/routes.tests tries every move by every parent against a plain model, as days pass.
- That the lists, the updates and the replies to writes keep the same secrets as an item's screen, that a removed parent learns nothing else of the class, and that only staff see email addresses. src/access.tests prints the few calls that it couldn't compare, and doesn't compare mail.
- That a decision from an out-of-date screen is refused, unless things have changed back to just what it showed, and so is a return date that's past or too far off.
- That a borrower is shown, and can have, the latest date that those rules allow, and the reason that a refusal gives.
- That joining takes the class's current code, that removing a parent changes it, and that a leaver's requests go with them. No rule protects a class's name, which nothing changes today.
- That a leaver's places in lines go with them, that a removed owner's lines close, and that a parent has at most 20 requests and 20 places.
- That a parent who is settling up can't start or join another class.
- Races, lost replies and restarts. slow/crowded_class.py, which `stet test` doesn't run, removes a parent from a full class. The one with 500 loans on each item was measured by hand.
- Who gets each update, which the model checks for every move and every midnight, and the limit on email. No rule covers updates, email settings or reminders.
- The day that an item is shown as having come home, and all else that the page shows.

## Finding your way
- src/item.stet is an item and its steps, src/line.stet is its line, src/state.stet is what's saved, and src/access.stet says who may do what.
- src/owning.stet, src/holding.stet, src/borrowing.stet and src/waiting.stet are what each parent does, and src/cards.stet is what they're shown. src/leaving.stet is leaving, being removed and settling up. src/lapses.stet and src/reminders.stet are what happens as time passes.
- site/src/app.stet starts the page. It uses Stet's look, icons, avatars, dialogs, menus and toasts. It leaves out extra/data_table, since its lists are short and are cards and not tables. It leaves out uploads too: this toolchain can't strip a home's location from a photo, so each kind of gear has a drawing.
- Anyone can create an account, with a code that's mailed to them. Admins give roles, and can demote or disable each other. Staff can invite and disable members. Neither is needed to run a class.

## Putting it online
Stet's pages are experimental, and `stet doc KNOWN.pages` lists their known bugs.

For a hosting service, run `stet release --verify --target x86_64-linux-gnu` and then `stet deploy docker`, which adds a Dockerfile and out/backup. Ship everything in out/, and give it these settings. `stet doc DEPLOY BACKUPS` has the rest.
- HOST=0.0.0.0 serves other machines, and PORT is 8080 by default. HOSTS lists the names that people call it by, separated by commas, such as notes.example.com or a router's nas.lan or nas.fritz.box. The server refuses any other, apart from an address or a local name such as localhost.
- STET_BEHIND_PROXY=https says that a proxy in front of it handles TLS. With no proxy, as on a local network, set it to `none`. Passwords and cookies then travel unencrypted.
- DATA is the folder that it saves in, which has to be on a disk that lasts. After the first start, set DATA_THERE=1, so that it won't start empty if that disk is missing. Back it up with `out/backup --from FOLDER --to NEW_FOLDER`, and never with cp.
- ADMIN_EMAIL and ADMIN_PASSWORD add an admin. Use an address that's yours, since its mail can reset the password. If no admin can sign in, a new address adds another.
- SMTP is the mail relay's HOST:PORT, and SMTP_LOGIN is user:password@HOST if it needs a login. MAIL_FROM is the sender's address, and SITE_URL is where a mail's links lead.
