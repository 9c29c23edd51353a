# Clear to Ship

A feedlot's log that works out when each animal has finished its wait after medicine, even when nobody knows which one was treated.

Ranch hands record arrivals and moves. The veterinarian records treatments, by ear tag or, when that's unreadable, by pen. The shipping manager sees each animal's clear date and the reason for every hold, and ships the clear ones. A record that comes in late flags the shipments that it would have blocked. [NOTES.md](NOTES.md) has the rules and who may do what.

**A wait ends at the start of its clear date.** A 10-day wait from March 1 is over as March 11 begins, at midnight. So where a label counts hours, the veterinarian adds a day.

## Starting it

    ADMIN_EMAIL=you@example.com ADMIN_PASSWORD=a-long-password stet run --watch

Open http://127.0.0.1:8081 and sign in as that owner, who can do every job. Name the pens and check the time zone under Setup, and invite the crew under People. Nobody can join uninvited, and `stet run` prints each invitation in place of mailing it. Owners can demote or disable each other. Running and testing need Node 22.15 or later.

    stet prove              # proves the claims
    stet test --scripts     # runs the tests. Some need Chromium, and one script needs Python 3
    stet accept             # records the saved types, after they change

## What's proved and what's tested

**Proved for every mutation** (src/rules.stet), and checked again on every save:
- An animal is only marked as shipped if no treatment on record holds it that day, and is never marked while it's already gone.
- Nothing is dated after today.
- Only a role whose job it is changes an animal, a pen, a treatment or the time zone, and only an owner takes back a flagged shipment. The table of roles and jobs is itself only tested.
- Log entries and follow-ups are only ever added, under their author's id. A treatment can be struck out, but never rewritten or removed.

**Proved of the functions that decide** (src/treatment.stet, src/clearance.stet, src/shipping.stet):
- A treatment holds just the animal that it names, or those that were in its pen that day, for its whole wait. Moving out that day or later doesn't lift the hold.
- The lookup of an animal's holds misses no treatment, and its clear date is the first day that nothing holds it.
- A shipped animal's flags are exactly the treatments, given by that day, that would have held it on the day that it left.
- The check at shipping objects to an animal only if it's held or already gone.

All of those rest on two things that are mainly tested: **which pens an animal was in on a day**, and **today's date at the yard**. Of the first, what's proved is that the latest earlier move decides where a day begins, and that an animal on the yard is always in some pen.

**Proved of the lists behind the move form** (src/herd.stet): the list for "The whole pen" has no animal that had left the yard by the end of the chosen day, and the list of those that left that day has all of them and no others. That the whole pen misses no animal, which pen each is listed under, and what the form ticks and warns of, are only tested.

It's also proved that the one function that can read a follow-up's text gives it to no ranch hand.

**Checked on every save, but not proved:** every change to an animal and every striking out is logged, tags are unique, and an animal's moves lie between its arrival and its leaving.

**Only tested:** that a mutation saves what was typed, that queries and screens show what those functions return, signing in, and that a stranger gets nothing. The tests include screens that are out of date, people acting at once, lost replies, crashes, and random late records compared with a day-by-day model (src/ranch_model.tests).

Holds and flags are worked out afresh after each change, so that gets slower as the history grows. With 20,000 animals on record, 15,000 of them shipped, the slowest query took 0.4 s on the machine that this was built on (test/large_yard.py). The Animals screen, which gets every animal on the yard at once, has been tried by hand with 5,000.

## Reading the code

Start with src/animal.stet, src/treatment.stet and src/clearance.stet, which are the idea. src/state.stet is what's saved, src/rules.stet what every change obeys, and src/access.stet who may do what. The other files in src/ export what the screens in site/src/ call.

The page uses Stet's look, data tables, dialogs, menus, toasts and comboboxes. It leaves two parts that might have fitted. The table's own row selection drops a row that stops matching the filters, so an animal that became held would leave a load unnoticed, and site/src/load.stet keeps the load instead. The time zone is a plain select and not a combobox, since it's chosen once.

## Putting it online
For a hosting service, run `stet release --verify --target x86_64-linux-gnu` and then `stet deploy docker`, which adds a Dockerfile and out/backup. Ship everything in out/, and give it these settings. `stet doc DEPLOY BACKUPS` has the rest.
- HOST=0.0.0.0 serves other machines, and PORT is 8080 by default. HOSTS lists the names that people call it by, separated by commas, such as yard.example.com or a router's nas.lan or nas.fritz.box. The server refuses any other, apart from an address or a local name such as localhost.
- STET_BEHIND_PROXY=https says that a proxy in front of it handles TLS. With no proxy, as on a local network, set it to `none`. Passwords and cookies then travel unencrypted.
- DATA is the folder that it saves in, which has to be on a disk that lasts. After the first start, set DATA_THERE=1, so that it won't start empty if that disk is missing. Back it up with `out/backup --from FOLDER --to NEW_FOLDER`, and never with cp.
- ADMIN_EMAIL and ADMIN_PASSWORD add an owner. Use an address that's yours, since its mail can reset the password. If no owner can sign in, a new address adds another.
- SMTP is the mail relay's HOST:PORT, and SMTP_LOGIN is user:password@HOST if it needs a login. MAIL_FROM is the sender's address, and SITE_URL is where a mail's links lead. Without these nobody can be invited, unless you set SMTP=log, which prints each mail instead.
