# Back Before the Next Baby

This is a web app with which the parents in a postnatal exercise class lend each other baby gear. An owner offers a sling or a bath with a return date, and says whether it may be passed on. A borrower who finishes early puts it back on the board for the time that remains, and the owner's conditions go with it. The owner sees the whole chain of hands, and the holder is told where it goes next, with reminders by email.

## Running it
You need Stet, and Node 22.15 or later. The app needs no settings. Start it from this folder:

    stet run --watch

It's then at http://127.0.0.1:8081. It saves its data in the folder data, and prints each email in the terminal instead of sending it.

## An example: a sling goes round
You'll play three parents, who are Ann, Bo and Cy. To change from one to another, press the initial at the top right and then "Sign out".

1. **Ann signs up.** Start the server, open http://127.0.0.1:8081 and press "Create an account". Enter ann@example.com, the name Ann and the password a-long-password-9, and press "Join". Copy the code from the email in the terminal, and press "Join" again.
2. **She starts a class.** Enter Buggy Fit as its name, and press "Start the class". Open "Class", and note the class's code.
3. **She offers her sling.** Open "Board", and press "Lend something". Call it Sling, choose "Slings", and press "Put it on the board". The form has suggested that it's due back in three months, and can be passed on.
4. **Bo asks for it.** Create his account in the same way, as bo@example.com. Enter the class's code, and press "Join the class". Open "Sling", and press "Ask to borrow it" and "Send my request".
5. **Ann says yes.** Sign in as Ann, open "Sling", and press "Say yes" and "Promise it". It stays in her name until Bo confirms.
6. **Bo borrows it.** Sign in as Bo, open "Sling", and press "I've got it" and "Yes, I have it".
7. **He finishes early.** Press "Pass it on" and "Put it on the board".
8. **Cy has it next.** Do step 4 as Cy, with cy@example.com. Then do step 5 as Bo, and step 6 as Cy.
9. **Cy brings it home.** Press "Give it back" and "Tell Ann".
10. **Ann has it again.** Sign in as Ann, and open "Sling", whose chain of hands shows Bo and then Cy. Press "It's back with me" and "Yes, I have it". The screen says "At home with you", and the chain is under "Earlier trips".

## What else a parent can do
- **A borrower can keep an item longer** without asking, while nobody else is expecting it.
- **An owner can give more time,** or ask for an item back early.
- **A parent can join an item's line** if they can't ask for it just now. Whenever it's put on the board, those in line each get a turn to ask, and after that it's open to all.
- **A class's organiser can remove any other parent.** One who has an item out then settles up. They see only the items that have still to go home, which are called unsettled, and have no class once those are back.
- **Anyone can create an account.** The site's staff can invite and disable members. Its admins give roles, and can demote or disable each other. Neither is needed to run a class.

NOTES.md has the exact rules.

## Limits
- Only an owner confirms that an item is home, even if they're gone or unwilling. Until they do, its holder can't leave the class or, if they were removed, start or join another.
- A disabled parent's things stay until the organiser removes that parent.
- A disabled organiser stays the organiser, so nobody can change that class's code or remove a parent.
- An invitation link does nothing for a parent who is in another class.
- A removed parent who has nothing out isn't told that they were removed.
- A turn runs on while the server is stopped, and its parent isn't told if more time or new conditions move its last day.
- A request that the holder never answers holds up the line.
- On the day that the clocks go forward, reminders come an hour late. On the day that they go back, they come an hour early.
- A class can have 100 parents, not counting those who are settling up. Each can have 50 items, 20 open requests counting promises, and 20 places in lines. Whatever was already over a limit stays.
- An item can be lent 500 times in all. After that, anyone who asks for it is told so, and its owner has to list it afresh.
- A write can be 256 MiB, and leaving or removing can use 2 GiB of memory. A removal is one write, which all others wait for. Removing a parent who was offering on all 4,950 of the others' items took 2 seconds. With 500 loans in each item's history, which is the largest, it took 12 seconds, wrote 150 MB and brought the server to 1.5 GB. A server that hasn't the memory refuses it, and a class that was already over the limits may not fit.
- In that largest class, with its 2.5 million loans, the board and the Borrowing and Lending lists are refused for want of memory. The Class screen, at /class, still works.

## What's proved
Most of these say what can never happen. That a fair request goes through, and that the page shows the result, is only tested.

### For every change that the server saves
Each write is checked against these too. They're listed in src/state_rules.stet and src/edit_rules.stet, with the proof in src/edits.stet.

Lending
- No loan ends later than the one it came from, or than the owner's return date. When an owner gives more time, those earlier dates can move too.
- An item isn't passed on, or offered on, if its owner forbade that or wants it back. Only the owner asks for it back, or takes that back.
- An item has exactly one holder. That changes only when the receiver confirms, who is the parent it was promised to, or its owner.
- A new loan needs a promise that hasn't lapsed. It runs from the day that it's confirmed to the date that was asked for, or to the giver's date if that's sooner. A handover closes every request.
- A parent asks only in their own name, for what's on offer, and for no longer than it's offered.
- Only the holder offers an item, promises it or says that they're bringing it home. A promise goes only to a parent who asked.
- Only the holder ends an offer, a promise or someone else's request. These also end if their date passes, the asker withdraws, the owner asks for the item, or it changes hands, and if the asker, owner or holder is no longer in the class.
- Only the owner describes an item or sets its conditions. While it's out, the only change to the conditions is a later date.
- Besides the owner, only the borrower who has an item makes a loan longer, and only their current one. They can't while anyone is in its line or its owner wants it back, or while it's late, on offer, promised, on its way home or unsettled.
- No loan is made shorter, or dropped from an item's history.
- An item keeps its owner. It's deleted only from home, when that owner removes it or is no longer in the class. But a removed owner can delete their own while it's out, which the app does only as they confirm that it's home.

Lines
- During a parent's turn, nobody else asks for the item or is promised it. There are no turns while it's off the board.
- An item's owner and holder are never in its line.
- Nobody else takes away a parent's place. They lose it without choosing to only if their turn runs out before they've asked and before the offer ends, if the item is deleted, or if they or its owner are no longer in the class.

Classes
- Only a class's parents change its items. The exceptions are a removed parent's own unsettled items, and the server dropping what has lapsed.
- Nobody is put in a class by someone else, or moves ahead of an earlier joiner. Nobody joins a class that everyone has left.
- Only the organiser removes another parent or changes the code. The time zone never changes.
- Only a removal starts anyone settling up. Meanwhile they can't rejoin the class, or change its name, its code or its list of parents.
- Removing a parent changes no loan, conditions or history of an item that's out. While that item is unsettled, nobody puts it on offer or lends it on.

### For the code that does the job today
New code that went round these functions wouldn't be covered.
- The check of who may do what to an item allows just what's listed in `may`, in src/access.stet.
- An offer, a request or a promise lapses when its date has passed, and no sooner.
- A parent joins a line at the back, and the rest stay in order when one goes. The next turn goes to the first in line who hasn't had one in that offer, until all have. That these steps are taken at the right times isn't proved, but is checked on each write.
- When a promise falls through and anyone may ask, the updates that are worked out for that change include one that says so for each other parent of the class who is in the line. That they're then saved and mailed, once each and to nobody else, is only tested.
- A removal is turned down only if it isn't the organiser's, or names them or someone who isn't in the class. It could still fail for want of memory or time, or on one of the checks below.
- A parent who leaves owns and holds nothing in the class afterwards.
- A stored item is opened only for its own class, and an update only for its own parent, apart from checking the rules.
- An item's own screen gives away nothing that's hidden from its viewer, even by a refusal (src/privacy.stet). That the board, the other lists and the updates keep the same secrets is only tested.
  - It hides other people's requests and messages, who was promised the item, the note about bringing it home, the chains, who else is in line and whose turn it is, from all but those whom NOTES.md lets see them. A parent who is settling up sees nothing of the line.
  - The item seems not to exist to anyone outside its class, and to a removed parent unless they have to settle it. A removed owner's item exists only for them and its holder.
  - It doesn't hide a promise's date, how long a reply takes, or when a turn ends. So a turn that outlasts its days shows that its parent has asked.

### What the proofs leave out
- They don't rule out a crash, which fails the request and saves nothing. So that an organiser can always remove a parent is only partly proved.
- They take Stet's store and sign-in on trust.
- Working out today's date in the class's time zone (`Class.date_at`) is only tested, and every rule about a date passing depends on it.

## What's checked as it runs
These aren't proved, but the server refuses a write that would break one.
- Every item is within its owner's conditions, and its owner and holder are in its class, or settling up while it's out. Nobody is settling up with nothing to settle, and a removal leaves no offer or request on an unsettled item. A release also checks those on any data that wasn't checked before, and won't start if they're broken.
- Only staff set someone else's name, no item's history grows past 500 loans, and no class grows past 100 parents.
- A parent joins a line only at the back and by their own action, and nobody is overtaken. Turns go in the order that parents joined, one each, and none is cut short. An offer that has opened to all stays so.

## What's only tested
- A fair request succeeds and does what was asked, and each parent is shown all that they should be. src/walks.tests tries every move by every parent against a plain model, as days pass.
- The lists, the updates and the replies to writes keep the same secrets as an item's screen. A removed parent learns nothing else of the class, and only staff see email addresses. src/access.tests prints the few calls that it couldn't compare, and doesn't compare mail.
- A decision from an out-of-date screen is refused, unless things have changed back to just what it showed. So is a return date that's past or too far off.
- A borrower is shown, and can have, the latest date that the rules allow. Each refusal gives the right reason.
- Joining takes the class's current code, and removing a parent changes it. No rule protects a class's name, which nothing changes today.
- A leaver's requests and places in lines go with them, and a removed owner's lines close. A parent has at most 20 requests and 20 places.
- A parent who is settling up can't start or join another class.
- The app copes with races, lost replies and restarts.
- A parent can be removed from a full class. slow/crowded_class.py tries that, and `stet test` doesn't run it. The class with 500 loans on each item was measured by hand.
- The right parents get each update, and a holder is told whose promise someone else has ended. The model checks that for every move and every midnight, and other tests check the limit on email. No rule on a write covers updates, email settings or reminders.
- No reminder is repeated, and a late item is reported. src/reminders.tests tries each way of starting the server up to three times, at 18 moments around a loan's date.
- A chain of hands is drawn in order whatever the script, and the longest names fit each screen and dialog. src/names.tests measures those in Chromium, at 360, 600, 800 and 1280 pixels for the long names.
- The page shows the right things, including the day that an item came home. src/readme.tests follows the example above.

## Working on it
    stet test           # checks the code and runs its tests, some of which need Chromium
    stet prove          # proves the rules above
    stet accept         # records the stored types, after they change
    stet release        # writes a release of the server, with the page in it, to out/

AGENTS.md says how to make a change, and this is where things are.
- src/item.stet is an item and its steps, and src/line.stet is its line. src/access.stet says who may do what.
- src/state.stet is what's saved, and src/state_rules.stet checks each write against the other `*_rules` files.
- src/owning.stet, src/holding.stet, src/borrowing.stet and src/waiting.stet are what each parent does, and src/cards.stet is what they're shown. src/leaving.stet is leaving, being removed and settling up.
- src/changes.stet saves an item, and src/news.stet and src/line_news.stet work out who is told what. src/lapses.stet and src/reminders.stet are what happens as time passes.
- site/src/app.stet starts the page. It uses Stet's look, icons, avatars, dialogs, menus and toasts. It leaves out extra/data_table, since its lists are short and are cards and not tables. It leaves out uploads too: this toolchain can't strip a home's location from a photo, so each kind of gear has a drawing.

## Putting it online
Stet's pages are experimental, and `stet doc KNOWN.pages` lists their known bugs.

For a hosting service, run `stet release --verify --target x86_64-linux-gnu` and then `stet deploy docker`, which adds a Dockerfile and out/backup. Ship everything in out/, and give it these settings. `stet doc DEPLOY BACKUPS` has the rest.
- HOST=0.0.0.0 serves other machines, and PORT is 8080 by default. HOSTS lists the names that people call it by, separated by commas, such as notes.example.com or a router's nas.lan or nas.fritz.box. The server refuses any other, apart from an address or a local name such as localhost.
- STET_BEHIND_PROXY=https says that a proxy in front of it handles TLS. With no proxy, as on a local network, set it to `none`. Passwords and cookies then travel unencrypted.
- DATA is the folder that it saves in, which has to be on a disk that lasts. After the first start, set DATA_THERE=1, so that it won't start empty if that disk is missing. Back it up with `out/backup --from FOLDER --to NEW_FOLDER`, and never with cp.
- ADMIN_EMAIL and ADMIN_PASSWORD add an admin. Use an address that's yours, since its mail can reset the password. If no admin can sign in, a new address adds another.
- SMTP is the mail relay's HOST:PORT, and SMTP_LOGIN is user:password@HOST if it needs a login. MAIL_FROM is the sender's address, and SITE_URL is where a mail's links lead.
