# Back Before the Next Baby

A lending board for the parents in a postnatal exercise class. An owner offers a sling or a bath with a return date, and says whether it may be passed on. A borrower who finishes early puts it back on the board for the time that remains, and the owner's conditions go with it. The owner sees the whole chain of hands, and the holder is told where it goes next, with reminders by email.

    stet run --watch    # serves it at http://127.0.0.1:8081, and prints any mail
    stet test           # checks the code and runs its tests
    stet prove          # proves the rules below
    stet accept         # records the stored types, after they change
    stet release        # writes a release of the server, with the page in it, to out/

It needs no settings, though the first two commands need Node 22.15 or later, and the tests of how names are drawn need Chromium. Create an account with the code that's printed, start a class, and give the others its code. NOTES.md has the rules, and what was decided where the brief is silent.

## Keeping it longer
The borrower who has an item can move their own date later, without asking, and the owner is told. They can go as far as the owner's return date or, if the item was passed on to them, the end of the loan that it came from. They can't while anyone is in its line or its owner wants it back, or while it's late, on offer, promised, on its way home or unsettled.

## Waiting in line
A parent who can't ask for an item just now can join its line. Whenever it's put on the board, those in line each get a turn, in order, with until the end of the second day to ask. After that it's open to all. If a promise falls through and leaves it open to all, the rest of the line is told. Only its owner and holder see who is waiting.

## Removing a parent
The organiser can remove any other parent. One who has an item out then settles up: they see only the items that have still to go home, and have no class once those are back.

## Limits
- Only an owner confirms that an item is home, even if they're gone or unwilling. Until they do, its holder can't leave the class or, if they were removed, start or join another.
- A disabled parent's things stay until the organiser removes that parent.
- A disabled organiser stays the organiser, so nobody can change that class's code or remove a parent.
- A class can have 100 parents, and each can have 50 items, 20 open requests and 20 places in lines. Whatever was already over a limit stays.
- A write can be 256 MiB, and leaving or removing can use 2 GiB of memory. A removal is one write, which all others wait for. Removing a parent who was offering on all 4,950 of the others' items took 2 seconds. With 500 loans in each item's history, which is the largest, it took 12 seconds, wrote 150 MB and brought the server to 1.5 GB. A server that hasn't the memory refuses it, and a class that was already over the limits may not fit.
- In that largest class, with its 2.5 million loans, the board and the Borrowing and Lending lists are refused for want of memory. The Class screen, at /class, still works.

## What's proved
Most of these say what can never happen. That a fair request goes through, and that the page shows the result, is only tested.

### For every change that the server saves
Each write is checked against these too. They're in src/item_rules.stet, src/line_rules.stet and src/class_rules.stet, with the proof in src/edits.stet.

Lending
- No loan ends later than the one it came from, or than the owner's return date. When an owner gives more time, those earlier dates can move too.
- An item isn't passed on, or offered on, if its owner forbade that or wants it back. Only the owner asks for it back, or takes that back.
- An item has exactly one holder. That changes only when the receiver confirms, who is the parent it was promised to, or its owner.
- A new loan needs a promise that hasn't lapsed. It runs from the day that it's confirmed to the date that was asked for, or to the giver's date if that's sooner. A handover closes every request.
- A parent asks only in their own name, for what's on offer, and for no longer than it's offered.
- Only the holder offers an item, promises it or says that they're bringing it home. A promise goes only to a parent who asked.
- Only the holder ends an offer, a promise or someone else's request. These also end if their date passes, the asker withdraws, the owner asks for the item, or it changes hands, and if the asker, owner or holder is no longer in the class.
- Only the owner describes an item or sets its conditions. While it's out, the only change to the conditions is a later date.
- Besides the owner, only the borrower who has an item makes a loan longer, and only their current one. They can't while anyone is in its line or its owner wants it back, or while it's late, on offer, promised, on its way home or unsettled.
- No loan is made shorter, or dropped from an item's history.
- An item keeps its owner. It's deleted only from home, when that owner removes it or is no longer in the class. But a removed owner can delete their own while it's out, which the app does only as they confirm that it's home.

Lines
- During a parent's turn, nobody else asks for the item or is promised it. There are no turns while it's off the board.
- An item's owner and holder are never in its line.
- Nobody else takes away a parent's place. They lose it without choosing to only if their turn runs out before they've asked and before the offer ends, if the item is deleted, or if they or its owner are no longer in the class.

Classes
- Only a class's parents change its items. The exceptions are a removed parent's own unsettled items, and the server dropping what has lapsed.
- Nobody is put in a class by someone else, or moves ahead of an earlier joiner. Nobody joins a class that everyone has left.
- Only the organiser removes another parent or changes the code. The time zone never changes.
- Only a removal starts anyone settling up. Meanwhile they can't rejoin the class, or change its name, its code or its list of parents.
- Removing a parent changes no loan, conditions or history of an item that's out. While that item is unsettled, nobody puts it on offer or lends it on.

### For the code that does the job today
New code that went round these functions wouldn't be covered.
- The check of who may do what to an item allows just what's listed in `may`, in src/access.stet.
- An offer, a request or a promise lapses when its date has passed, and no sooner.
- A parent joins a line at the back, and the rest stay in order when one goes. The next turn goes to the first in line who hasn't had one in that offer, until all have. That these steps are taken at the right times isn't proved, but is checked on each write.
- When a promise falls through and anyone may ask, the updates that are worked out for that change include one that says so for each other parent of the class who is in the line. That they're then saved and mailed, once each and to nobody else, is only tested.
- A removal is turned down only if it isn't the organiser's, or names them or someone who isn't in the class. It could still fail for want of memory or time, or on one of the checks below.
- A parent who leaves owns and holds nothing in the class afterwards.
- A stored item is opened only for its own class, and an update only for its own parent, apart from checking the rules.
- An item's own screen gives away nothing that's hidden from its viewer, even by a refusal (src/privacy.stet). That the board, the other lists and the updates keep the same secrets is only tested.
  - It hides other people's requests and messages, who was promised the item, the note about bringing it home, the chains, who else is in line and whose turn it is, from all but those whom NOTES.md lets see them. A parent who is settling up sees nothing of the line.
  - The item seems not to exist to anyone outside its class, and to a removed parent unless they have to settle it. A removed owner's item exists only for them and its holder.
  - It doesn't hide a promise's date, how long a reply takes, or when a turn ends. So a turn that outlasts its days shows that its parent has asked.

### What the proofs leave out
- They don't rule out a crash, which fails the request and saves nothing. So that an organiser can always remove a parent is only partly proved.
- They take Stet's store and sign-in on trust.
- Working out today's date in the class's time zone (`Class.date_at`) is only tested, and every rule about a date passing depends on it.

## What's checked as it runs
- On each write, and on all the rows when a release finds data that wasn't checked: every item is within its owner's conditions, and its owner and holder are in its class, or settling up while it's out. Nobody is settling up with nothing to settle, and a removal leaves no offer or request on an unsettled item. A release won't start on data that breaks those.
- On each write: only staff set someone else's name, no item's history grows past 500 loans, and no class grows past 100 parents.
- On each write: a parent joins a line only at the back and by their own action, nobody is overtaken, nobody's turn is cut short, turns go in the order that parents joined, one each, and an offer that has opened to all stays so.

## What's only tested
- That a fair request succeeds and does what was asked, and that each parent is shown all that they should be. src/walks.tests tries every move by every parent against a plain model, as days pass.
- That the lists, the updates and the replies to writes keep the same secrets as an item's screen, that a removed parent learns nothing else of the class, and that only staff see email addresses. src/access.tests prints the few calls that it couldn't compare, and doesn't compare mail.
- That a decision from an out-of-date screen is refused, unless things have changed back to just what it showed, and so is a return date that's past or too far off.
- That a borrower is shown, and can have, the latest date that those rules allow, and the reason that a refusal gives.
- That joining takes the class's current code, that removing a parent changes it, and that a leaver's requests go with them. No rule protects a class's name, which nothing changes today.
- That a leaver's places in lines go with them, that a removed owner's lines close, and that a parent has at most 20 requests and 20 places.
- That a parent who is settling up can't start or join another class.
- Races, lost replies and restarts. slow/crowded_class.py, which `stet test` doesn't run, removes a parent from a full class. The one with 500 loans on each item was measured by hand.
- Who gets each update, and that a holder is told whose promise someone else has ended, which the model checks for every move and every midnight. Also the limit on email. No rule on a write covers updates, email settings or reminders.
- That no reminder is repeated, and that a late item is reported. src/reminders.tests tries each way of starting the server up to three times, at 18 moments around a loan's date.
- That a chain of hands is drawn in order whatever the script, and that the longest names fit each screen and dialog. src/names.tests measures those in Chromium, at 360, 600, 800 and 1280 pixels for the long names.
- The day that an item is shown as having come home, and all else that the page shows.

## Finding your way
- src/item.stet is an item and its steps, src/line.stet is its line, src/state.stet is what's saved, and src/access.stet says who may do what.
- src/owning.stet, src/holding.stet, src/borrowing.stet and src/waiting.stet are what each parent does, and src/cards.stet is what they're shown. src/leaving.stet is leaving, being removed and settling up. src/lapses.stet and src/reminders.stet are what happens as time passes.
- site/src/app.stet starts the page. It uses Stet's look, icons, avatars, dialogs, menus and toasts. It leaves out extra/data_table, since its lists are short and are cards and not tables. It leaves out uploads too: this toolchain can't strip a home's location from a photo, so each kind of gear has a drawing.
- Anyone can create an account, with a code that's mailed to them. Admins give roles, and can demote or disable each other. Staff can invite and disable members. Neither is needed to run a class.

## Putting it online
Stet's pages are experimental, and `stet doc KNOWN.pages` lists their known bugs.

For a hosting service, run `stet release --verify --target x86_64-linux-gnu` and then `stet deploy docker`, which adds a Dockerfile and out/backup. Ship everything in out/, and give it these settings. `stet doc DEPLOY BACKUPS` has the rest.
- HOST=0.0.0.0 serves other machines, and PORT is 8080 by default. HOSTS lists the names that people call it by, separated by commas, such as notes.example.com or a router's nas.lan or nas.fritz.box. The server refuses any other, apart from an address or a local name such as localhost.
- STET_BEHIND_PROXY=https says that a proxy in front of it handles TLS. With no proxy, as on a local network, set it to `none`. Passwords and cookies then travel unencrypted.
- DATA is the folder that it saves in, which has to be on a disk that lasts. After the first start, set DATA_THERE=1, so that it won't start empty if that disk is missing. Back it up with `out/backup --from FOLDER --to NEW_FOLDER`, and never with cp.
- ADMIN_EMAIL and ADMIN_PASSWORD add an admin. Use an address that's yours, since its mail can reset the password. If no admin can sign in, a new address adds another.
- SMTP is the mail relay's HOST:PORT, and SMTP_LOGIN is user:password@HOST if it needs a login. MAIL_FROM is the sender's address, and SITE_URL is where a mail's links lead.
