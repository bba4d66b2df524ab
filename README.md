# Back Before the Next Baby

A lending board for the parents in a postnatal exercise class. An owner offers a sling or a bath with a return date, and says whether it may be passed on. A borrower who finishes early puts it back on the board for the time that remains, and the owner's conditions go with it. The owner sees the whole chain of hands, and the holder is told where it goes next, with reminders by email.

    stet run --watch    # serves it at http://127.0.0.1:8081, and prints any mail
    stet test           # checks the code and runs its tests
    stet prove          # proves the rules below
    stet accept         # records the stored types, after they change
    stet release        # writes a release of the server, with the page in it, to out/

It needs no settings, though the first two commands need Node 22.15 or later. Create an account with the code that's printed, start a class, and give the others its code. NOTES.md has the rules, and what was decided where the brief is silent.

## What's proved
These are proved for every mutation and job, and checked again on each write (src/item_rules.stet):
- No loan ends later than the one it came from, or than the owner's return date.
- Nothing is passed on, or offered on, if its owner forbade that.
- The holder changes only by the receiver's own action, and the receiver is the parent it was promised to, or its owner. There's always exactly one holder, who is the last borrower in the chain, or else the owner.
- Only the holder offers or promises an item, and only to a parent who asked in their own name.
- Only the owner changes the conditions, and while the item is out, only by moving the date later.
- While an item exists, no loan is dropped from its history or given an earlier date. It keeps its owner, and can't be removed while it's out.

It's also proved that only two functions, besides the rules, can open a stored item or update, and only for the class or the parent that they're given. The proofs take Stet's store on trust.

## What's only tested
- That each export passes those two functions the right parent, and what classmates may see of each other's messages and chains.
- That a fair request succeeds, and that one from an out-of-date screen or with a past date is refused.
- Races, lost replies and restarts.
- Joining and leaving a class, and who may remove an item. That only its parents change a class's items, and only its organiser removes someone, is also checked on each write.
- Updates, email, reminders, and all that the page shows.

## Finding your way
- src/item.stet is an item and its steps, src/state.stet is what's saved, and src/access.stet says who may do what.
- src/owning.stet, src/holding.stet and src/borrowing.stet are what each parent does, and src/cards.stet is what they're shown.
- site/src/app.stet starts the page. It uses Stet's look, icons, avatars, dialogs, menus and toasts. It leaves out extra/data_table, since its lists are short and are cards and not tables. It leaves out uploads too: this toolchain can't strip a home's location from a photo, so each kind of gear has a drawing.
- Anyone can create an account, with a code that's mailed to them. Admins give roles, and can demote or disable each other. Staff can invite and disable members. Neither is needed to run a class.

## Putting it online
Stet's pages are experimental, and `stet doc KNOWN.pages` lists their known bugs.

For a hosting service, run `stet release --verify --target x86_64-linux-gnu` and then `stet deploy docker`, which adds a Dockerfile and out/backup. Ship everything in out/, and give it these settings. `stet doc DEPLOY BACKUPS` has the rest.
- HOST=0.0.0.0 serves other machines, and PORT is 8080 by default. HOSTS lists the names that people call it by, separated by commas, such as notes.example.com or a router's nas.lan or nas.fritz.box. The server refuses any other, apart from an address or a local name such as localhost.
- STET_BEHIND_PROXY=https says that a proxy in front of it handles TLS. With no proxy, as on a local network, set it to `none`. Passwords and cookies then travel unencrypted.
- DATA is the folder that it saves in, which has to be on a disk that lasts. After the first start, set DATA_THERE=1, so that it won't start empty if that disk is missing. Back it up with `out/backup --from FOLDER --to NEW_FOLDER`, and never with cp.
- ADMIN_EMAIL and ADMIN_PASSWORD add an admin. Use an address that's yours, since its mail can reset the password. If no admin can sign in, a new address adds another.
- SMTP is the mail relay's HOST:PORT, and SMTP_LOGIN is user:password@HOST if it needs a login. MAIL_FROM is the sender's address, and SITE_URL is where a mail's links lead.
