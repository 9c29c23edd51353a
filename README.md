# Clear to Ship

After cattle get medicine, they have to wait a set number of days before they can be shipped for meat. This is a feedlot's log that works out when each wait is over, even when nobody knows which animal was treated.

Ranch hands record arrivals and moves. The veterinarian records each treatment by ear tag or, when that's unreadable, by pen, and can also treat a group or put a pen on a course of medicated feed. The shipping manager sees which animals are *held* and why, and ships the clear ones. A record that comes in late *flags* the shipments that it would have stopped, and every screen warns of that until someone *follows it up* by writing down what they did. [NOTES.md](NOTES.md) has the rules, and says who may do what.

**A wait ends at the start of its clear date.** A 10-day wait from March 1 is over as March 11 begins, at midnight. So where a label counts hours, the veterinarian adds a day.

## Trying it

You need Stet, and Node 22.15 or later. Start the server from this folder:

    ADMIN_EMAIL=you@example.com ADMIN_PASSWORD=a-long-password stet run --watch

Open http://127.0.0.1:8081 and sign in with that address and password. You're the owner, who can do every job. Leave each date as today.

1. Under **Setup**, add the pens `Pen 1` and `Pen 2`.
2. Under **Animals**, record an arrival of `101 to 103` into Pen 1, and another of `201` into Pen 2.
3. Under **Treatments**, record a treatment. Choose "Its tag was unreadable" and Pen 1, and enter `Nuflor` with `28` days to wait.
4. Go back to **Animals**. Any of 101, 102 and 103 may have had the medicine, so all three are held for 28 days. 201 is clear.
5. Tick 201, press "Ship this load", say that it's going to `Plains Packing`, and mark it as shipped.
6. Record another treatment, for the ear tag `201`, of `Draxxin` with `18` days to wait.
7. Every screen now says "1 shipped animal is flagged." Follow "See the shipment" to the load's sheet. It says that 201 left "18 days early", and that you entered the treatment after the load had gone.

For a real yard, check the time zone under Setup, and invite the crew under People. Nobody can join uninvited. `stet run` prints each invitation in place of mailing it.

## Limits that you may meet

- **Mark a load soon after it leaves.** You have 7 days, but until it's marked its animals still count as in their pen. Treating that pen can then hold them beyond the 7 days, and moving the whole pen rules out the true date until that move is struck out.
- **A load that left during a wait that's already on record gets no flag.** It's refused for that day, and nothing stops someone from giving it a later date.
- **A late load doesn't warn of a changed tag.** If a tag has passed to another animal since the truck left, ticking it ships that other animal.
- **A load's date can't be edited.** You have to put each animal back and ship it again, which can leave "Put back" at the top of its history.
- **A follow-up goes on covering a course's flag as it gets worse.** A late move can turn "1 day early" into "11 days early" with no new warning.
- **A follow-up may need saving twice,** if the load's first flag came while its sheet was open.
- **Some flags and holds go with no notice.** Correcting or striking out a treatment, ending a course or putting an animal back can take a flag away, and a late move can lift a hold. An animal that's taken off the yard is never flagged, even if it was held.
- **A printed sheet includes what the follow-ups say,** unless a ranch hand prints it. Check it before it goes to the driver.
- **A range of tags needs the word "to".** "701-740" is one tag, and "701 - 740" or "701 thru 740" is three.
- **Searching Animals for "Pen 1" finds other pens' animals too,** and "Load all" takes them. The Pen filter is exact.
- **Changing the time zone can change how many days late an old entry seems.**

## What's proved and what's only tested

    stet prove              # proves the claims
    stet test --scripts     # runs the tests. Some need Chromium, and most scripts need Python 3

What's proved holds for every input. What's tested has been tried on chosen and random cases, with screens that are out of date, people acting at once, lost replies and crashes. Random weeks of late records are also compared with a separate day-by-day model.

### The right animals are held
It's proved that a treatment holds just the animals that it names, or that were in its pen that day, for its whole wait, wherever they go next. A course holds just those that treating its pen on each of its days would. An animal's clear date is the first day that nothing holds it. The page is sent every animal on the yard with every treatment that reached it, and counts one as Held on just the days that those hold it.

The treatment form's preview, the wait that it offers and the counts on each screen are only tested.

### A held animal isn't shipped
It's proved that a load is accepted just when its sender may ship, its date is today or one of the 7 days before, and it has 1 to 1,000 different animals that can all go. Each has to be on the yard, and clear both today and on that date. It can't have arrived, moved or been treated by tag or in a group since that date. Just those animals then leave, on that date, and a refused load changes nothing.

The reason that a refusal gives is only tested.

### A late record raises the right flags
It's proved that a shipped animal's flags are exactly the treatments, given by the day that it left, that would have held it then. Its screen and its load's sheet are sent just those. The warning covers just the loads with a flag that nobody has followed up since it was last withdrawn. A flag that a move, the striking out of one or a corrected arrival takes away is saved for good as *withdrawn*, and has a notice until it's marked as seen.

The cause and the clear dates on a sheet, and its lines about withdrawn flags, are only tested. So is the refusal of a follow-up whose flag went and came back after its author saw it.

### Records are saved as they were sent
It's proved that a treatment, its correction, the end of a course, a move and a death are each accepted just when they're valid and from someone whose job it is. Each is saved with whichever animals, pen, dates, medicine and wait were sent. A correction that names no new animal or pen keeps the old record's. A move is refused if it lacks a needed answer to "last or earlier", or if the page says that a whole pen ticked an animal that wasn't in it at the end of that day. An arrival, its correction, a struck-out move and a put-back change just the animals that they name.

It's also proved that the forms are sent exactly the animals in a whole pen, those that left that day, those that a move has to ask about, the chosen ones that weren't in a corrected treatment's pen, and the courses in a pen.

It's only tested that the other kinds of record are accepted when they're valid, that typed tags are read rightly, and that a form warns of a tag that was once another animal's.

### The log can be trusted
These are proved of every change, including any kind that's added later. Entries and follow-ups are only ever added, with their author and time. An animal, a treatment or a name only changes with a new entry that says so. Nothing is dated after today. Only someone whose job it is changes an animal, a pen, a treatment or the time zone, and only an owner puts back a flagged animal.

Other rules are checked on every save, but aren't proved. Tags and pens' names are unique, an animal's moves are to real pens and lie between its arrival and its leaving, and only an owner sets someone else's name.

### Private things stay private
It's proved that only one function can read what a follow-up says, and that it gives a ranch hand nothing. It's only tested that no other reply gives away that text or an email address. Signing in, invitations, giving out roles and keeping strangers out are only tested too.

### Where the proofs stop
The page is only tested, apart from its choice of Held or Clear and of which holds are still running. That includes whether each form asks the right questions and sends what was entered, and whether each screen draws what it's sent, in order. Take anything else that isn't named above as only tested.

The proofs go by the records, and can't tell whether those are true. They trust the server's clock, the time zone database, and Stet's libraries for the store and for who is signed in. They don't cover a call that panics, and the rules about changes don't cover rows that an earlier release saved.

## Reading the code

Start with src/animal.stet, src/treatment.stet and src/clearance.stet, which are the idea. src/state.stet is what's saved, src/rules.stet is what every change obeys, and src/access.stet says who may do what. The other files in src/ export what the screens in site/src/ call. Read [AGENTS.md](AGENTS.md) before you change anything.

Holds and flags are worked out afresh after each change, so every screen waits for a time that grows with the number of animals ever shipped. After five years of a 10,000-head yard, that was about a second (slow/five_years.py). At 30 seconds, no screen would open.

The page uses Stet's look, data tables, dialogs, menus, toasts and comboboxes. It leaves three parts that might have fitted. The table's own row selection drops a row that stops matching the filters, so an animal that became held would leave a load unnoticed. The time zone is a plain select and not a combobox, since it's chosen once. A group's tags are typed in a text box, since a MultiSelect would leave out a range or an unknown tag that was never picked.

## Putting it online
For a hosting service, run `stet release --verify --target x86_64-linux-gnu` and then `stet deploy docker`, which adds a Dockerfile and out/backup. Ship everything in out/, and give it these settings. `stet doc DEPLOY BACKUPS` has the rest.
- HOST=0.0.0.0 serves other machines, and PORT is 8080 by default. HOSTS lists the names that people call it by, separated by commas, such as yard.example.com or a router's nas.lan or nas.fritz.box. The server refuses any other, apart from an address or a local name such as localhost.
- STET_BEHIND_PROXY=https says that a proxy in front of it handles TLS. With no proxy, as on a local network, set it to `none`. Passwords and cookies then travel unencrypted.
- DATA is the folder that it saves in, which has to be on a disk that lasts. After the first start, set DATA_THERE=1, so that it won't start empty if that disk is missing. Back it up with `out/backup --from FOLDER --to NEW_FOLDER`, and never with cp.
- ADMIN_EMAIL and ADMIN_PASSWORD add an owner. Use an address that's yours, since its mail can reset the password. If no owner can sign in, a new address adds another.
- SMTP is the mail relay's HOST:PORT, and SMTP_LOGIN is user:password@HOST if it needs a login. MAIL_FROM is the sender's address, and SITE_URL is where a mail's links lead. Without these nobody can be invited, unless you set SMTP=log, which prints each mail instead.
