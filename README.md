# Clear to Ship

A feedlot's log that works out when each animal has finished its wait after medicine, even when nobody knows which one was treated.

Ranch hands record arrivals and moves. The veterinarian records treatments, by ear tag or, when that's unreadable, by pen. One treatment can also name a group of animals, or be a course of medicated feed in a pen. The shipping manager sees each animal's clear date and the reason for every hold, and ships the clear ones. A load can be marked up to 7 days after it left, if its animals were clear then and still are. A record that comes in late flags the shipments that it would have blocked, and a move that takes a flag away is pointed out too. [NOTES.md](NOTES.md) has the rules and who may do what.

**A wait ends at the start of its clear date.** A 10-day wait from March 1 is over as March 11 begins, at midnight. So where a label counts hours, the veterinarian adds a day.

## Starting it

    ADMIN_EMAIL=you@example.com ADMIN_PASSWORD=a-long-password stet run --watch

Open http://127.0.0.1:8081 and sign in as that owner, who can do every job. Name the pens and check the time zone under Setup, and invite the crew under People. Nobody can join uninvited, and `stet run` prints each invitation in place of mailing it. Owners can demote or disable each other. Running and testing need Node 22.15 or later.

    stet prove              # proves the claims
    stet test --scripts     # runs the tests. Some need Chromium, and most scripts need Python 3
    stet accept             # records the saved types, after they change

## What's proved and what's tested

**Proved for every mutation,** including any that's added later (src/rules.stet), and checked again on every save:
- An animal is only marked as shipped if the records have it clear both today and on its load's date. One that has already left can't be marked again.
- A load is dated today or one of the 7 days before, and not before any of its animals' arrivals or moves. Each of them leaves on that date, which only changes for one that's put back. An animal that's taken off the yard leaves today, and doesn't have to be clear.
- No change leaves anything dated after today, not even a change of time zone.
- Only a role whose job it is changes an animal, a pen, a treatment or the time zone, and only an owner puts back a flagged animal. Those jobs are the ones in NOTES.md's table.
- An animal only changes in the way that a new log entry says, and the entry is true of every animal that it names. So striking out a move removes no other move, and a load is never marked in part.
- Visits aside, a second move on one day changes where an animal stayed only if its entry says that it came last for that animal.
- When a change to a shipped animal's moves or arrival takes a flag away, that flag is saved as *withdrawn*, and not yet seen. The record stays for good. Someone whose job it is can mark it as seen, once, which saves who and when.
- No other change counts as withdrawing a flag. So correcting or striking out a treatment, ending a course or putting an animal back can take a flag away with no notice.
- A pen's or a person's name only changes with a new entry that gives the old name and the new, and no such entry is false.
- Log entries and follow-ups are only ever added, with their author's id and the time. A treatment can be struck out, and a running course can be given a last day, once, that isn't before its first. Both are logged, and no treatment is otherwise rewritten or removed.

**Proved of the functions that decide** (src/animal.stet, src/treatment.stet, src/clearance.stet, src/days.stet):
- An animal was in a pen on a day just when it was on the yard, and either began the day there or was brought there that day. That's so in whatever order different days' moves were entered.
- A treatment holds just the animal or group that it names, or those that were in its pen that day, for its whole wait. Moving out that day or later doesn't lift the hold.
- A course holds and flags just the animals that treating its pen on each of its days would. While it runs, each new day counts as one of those. An animal in the pen of a running course is held, unless the wait is 0, and moving out doesn't let it ship that day.
- The lookup of an animal's holds misses no treatment, and its clear date is the first day that nothing holds it. It has none if there's no such day.
- A shipped animal's flags are exactly the treatments, given by that day, that would have held it on the day that it left.
- Today is the date on the clocks of the yard's time zone. The zone's offset comes from the time zone database, and is only tested.

**Proved of what's saved:**
- A load is accepted just when its sender may ship, its day is today or one of the 7 before, and it has 1 to 1,000 different animals that can all go. Each has to be on the yard, and clear both today and on that day. It can't have arrived, moved, or been treated by tag or in a group after that day. Those animals then leave on the day that was sent, and no others. A refused load changes nothing.
- Whatever its date, a load has no flags when it's saved.
- A treatment, or its correction, is saved with the days, animal or pen, medicine and wait that were typed. A correction that's sent with no new animal or pen keeps the old record's. A correction saves which record it replaced, and a new treatment replaces none.
- A group is accepted just when it has 1 to 1,000 different animals, all on record and none gone before its day, and says "all" or "one" if there are several. It's then saved as one record, with just the animals whose ids or tags were sent.
- Ending a course is accepted just when its sender may treat, the course is running and not struck out, and the day is between its first and today. It changes only that course's last day and the log. After that, a correction is refused if its form says that the course was still running.
- A move is saved with its date and pen, for just the chosen animals. If an animal's other moves that day leave it in another pen, the hand has to say whether this one came last or earlier, or it's refused. A visit needs no answer. A move that came earlier goes before the animal's others, and any other goes after them.
- A move is refused if the page says that one of its animals was ticked with a whole pen, and that animal wasn't in that pen at the end of the move's day.
- A valid treatment, correction or striking out of one is accepted, and so is a valid move or death, from anyone whose job it is. That includes a late move of an animal that has since left.
- An arrival, its correction, a struck-out move, a death and a put-back change just the animals that they name, as asked.
- A follow-up covers just the flags that the page names, and changes no other record.
- Marking as seen covers just the unseen lines on that load from the changes that the page names, and changes no other record.

**Proved of what the page is sent:**
- The list of animals is exactly those on the yard. There and on its own screen, each has every treatment that reached it and no other, and a course gives that animal's own last day on the feed.
- An animal shows as Held on just the days when a treatment holds it, by the records that the page last got (site/src/standing.stet, share/waits.stet). One that shows as Clear may still be refused on a load with an earlier date.
- An animal's screen and a load's sheet have exactly its flags. The warning is given for just the shipments that have a flag that nobody has followed up since it was last withdrawn.
- A load's sheet has its log entry's date, and an animal's screen has the day that it left.
- The pens that are on feed are exactly those with a course running, and the move and arrival forms are told of exactly the courses in that pen on that day.
- The notice of withdrawn flags is given for just the loads that have a line that nobody has marked as seen.
- The move form is told to ask about exactly the chosen animals that the day's saved moves, visits aside, leave in another pen.
- Of the animals that the move form says a whole pen ticked, it's told of exactly those that weren't in that pen at the end of the chosen day.
- A correction's form is told of exactly the chosen animals that weren't in the pen that it asks about, at any time on its day.
- "The whole pen" is exactly the animals that were in that pen, and on the yard, at the end of the chosen day. The list of those that left that day is exact too, and has each under the pen that it left from.
- Only one function can read a follow-up's text, and a ranch hand is sent none by it. That no other reply gives the text away is only tested, by comparing what a hand gets with two different texts. Email addresses are tested in the same way.

**Where the proofs stop.** They go by the records, and can't tell whether a load's date is the day that its truck really left. A load that left during a wait that's already on record is refused, and so gets no flag.

The proofs take the word of Stet's libraries for the store, for later ids sorting after earlier ones, and for who is signed in and with what role. They say nothing of a call that panics, or of a server whose clock is wrong or is set back. The rules about changes don't cover rows that an earlier release saved.

**Checked on every save, but not proved:** tags and pens' names are unique, an animal is only in real pens, its moves lie between its arrival and its leaving, even after a late move or a correction, and only an owner sets someone else's name.

**Only tested:**
- That a valid arrival, correction of one, striking out of a move, put-back or follow-up is accepted, and that pens and the time zone are saved as typed.
- Reading a tag, or a list of them, from what was typed. The claims about arrivals and treatments take that as given, and take a tag to mean the animal that has it now. The warning that it was once another's is only tested.
- That the forms send what was typed, and the screens draw what they're sent, with the right day as today. That includes the notices about flags being on every screen, the tags that a load lists, and what the move form ticks, asks and warns of.
- That text which wasn't picked stops a move, and that the move form remembers which animals a whole pen ticked, and which of those the hand has kept.
- That a correction's form keeps the same animals unless the veterinarian changes them, and says truly whether it showed a course running.
- That a follow-up, a "Mark as seen" and a hand's "last" or "earlier" name only what their author was shown.
- That a follow-up is refused if a flag went and came back after its author saw it.
- That a load's sheet opens, gives the right clear dates, and has a true line for each of its withdrawn flags.
- The cause that a sheet gives for each flag: a late treatment, correction or move, and who entered it when.
- A load's date on the other screens, how many days later it was entered, and whether it shows as Clear, Flagged or Followed up as a whole.
- The treatment screens, including the preview, which pen a correction warns about, the wait that's offered for a medicine, and that it's emptied when the name changes.
- The order of each list, and that nothing is in it twice, such as a course among one animal's holds or flags.
- The counts of animals and flags, the tag that a refusal names, the pen's name beside an animal, an animal's history, and the log's wording.
- Signing in, inviting people and giving out roles, and that a stranger gets nothing.

The tests include screens that are out of date, people acting at once, lost replies and crashes. src/ranch_model.tests has the whole crew make random records and corrections, most of them late, and compares every refusal, hold, flag, cause, withdrawn flag and warning with a day-by-day model. The move form and a medicine's wait are filled in at random too.

Holds and flags are worked out afresh after each change, so the time grows in step with the number of animals ever shipped, and every screen waits for it. After five years of a 10,000-head yard, with 90,000 shipped and a group and a course for each lot, it took about 1 s on the machine that this was built on (slow/five_years.py). At 30 s, no screen would open. test/growth.py checks that a pen's other treatments and courses, a group's size, and follow-ups don't multiply it. The Animals screen, which gets every animal on the yard at once, has been tried by hand with 5,000.

## Reading the code

Start with src/animal.stet, src/treatment.stet and src/clearance.stet, which are the idea. src/state.stet is what's saved, src/rules.stet what every change obeys, and src/access.stet who may do what. The other files in src/ export what the screens in site/src/ call.

The page uses Stet's look, data tables, dialogs, menus, toasts and comboboxes. It leaves three parts that might have fitted. The table's own row selection drops a row that stops matching the filters, so an animal that became held would leave a load unnoticed, and site/src/load.stet keeps the load instead. The time zone is a plain select and not a combobox, since it's chosen once. A group's tags are typed in a text box, as an arrival's are, and not in a MultiSelect, which would leave out a range or an unknown tag that was never picked.

## Putting it online
For a hosting service, run `stet release --verify --target x86_64-linux-gnu` and then `stet deploy docker`, which adds a Dockerfile and out/backup. Ship everything in out/, and give it these settings. `stet doc DEPLOY BACKUPS` has the rest.
- HOST=0.0.0.0 serves other machines, and PORT is 8080 by default. HOSTS lists the names that people call it by, separated by commas, such as yard.example.com or a router's nas.lan or nas.fritz.box. The server refuses any other, apart from an address or a local name such as localhost.
- STET_BEHIND_PROXY=https says that a proxy in front of it handles TLS. With no proxy, as on a local network, set it to `none`. Passwords and cookies then travel unencrypted.
- DATA is the folder that it saves in, which has to be on a disk that lasts. After the first start, set DATA_THERE=1, so that it won't start empty if that disk is missing. Back it up with `out/backup --from FOLDER --to NEW_FOLDER`, and never with cp.
- ADMIN_EMAIL and ADMIN_PASSWORD add an owner. Use an address that's yours, since its mail can reset the password. If no owner can sign in, a new address adds another.
- SMTP is the mail relay's HOST:PORT, and SMTP_LOGIN is user:password@HOST if it needs a login. MAIL_FROM is the sender's address, and SITE_URL is where a mail's links lead. Without these nobody can be invited, unless you set SMTP=log, which prints each mail instead.
