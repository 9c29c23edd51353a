# Reviews

## 2027-01-09, after "Mark a load that left a few days ago"

**No bug found.** I read the server and the page, and drove the built server by its calls and in Chromium.

- **Dates:** a load 7 and 8 days back, tomorrow, and in years 1 and 9999. The yard's date turning over under open forms, with the date untouched, set, and set back again.
- **Callers:** a stranger, the wrong roles, inviting a member again, and two owners disabling each other. A late load racing a treatment 40 times, and one sent again after the server was killed.
- **The page:** pressing twice, saving offline and through a restart, and a pen renamed under an open form. Odd pen names, waits and tag ranges. A load of 1,000 that was printed and flagged, and a phone's screen.
- **Size:** five years of a 10,000-head yard, with one course running in Receiving throughout. That course's screen, with 100,000 animals, took 5 s. The other screens that I opened took under 1 s.

### For the owner to decide, worst first
I saw each of these happen, and none breaks a written rule. The truck leaves on Friday, and the load is marked on Monday.

1. **A load that really left during a wait gets no flag.** 302 was treated on Thursday with a 28-day wait, and that's entered before the load is. The load is refused, no warning appears, and 302 stays on the yard in the records. Had the load been entered first, it would have been flagged. If the wait ends on Sunday, the load can be dated Sunday, and its sheet says Clear. (The second question in NOTES.md.)
2. **A good load can't be marked once its pen is treated.** The pen gets a 28-day treatment on Saturday. Friday's load is refused as held, and by the time that ends, Friday is too long ago. (The first question in NOTES.md.)
3. **A move on Saturday pushes the load's date later.** Until the load is marked, its animals are still part of "The whole pen". Once they're moved with it, Friday is refused, as the ticket asks, and the refusal doesn't suggest striking out the move. Saturday is accepted, and then a late treatment whose wait ended on Saturday flags nothing.
4. **A late load gives no warning of a tag that has changed animals.** After Friday, 601 is retagged, and another animal is given 601. Ticking 601 and giving Friday ships that other animal, without a word. The move and treatment forms do warn of this.
5. **Some flags and holds go without a notice.** Correcting a wait from 28 days to 2, or ending a course on an earlier day, took away a flag that nobody had followed up, and its warning. A hand's move, dated before a pen's treatment, let a held animal ship at once. A held animal that's taken off the yard is never flagged, even with "left on a truck" as the reason. NOTES.md allows all of these.
6. **"701 - 740" and "801 thru 840" each add three animals,** one of them tagged "-" or "THRU". The arrival form's preview shows that, but it can be saved.
7. **Mending a load's date leaves a confusing history.** The only way is to put each animal back, in a dialog that says "only if it never left", and ship it again. With an earlier date, the history then has "Put back" as its latest line, above two that say "Shipped". The heading has the right date.

One small annoyance: when a load's first flag arrives while its sheet is open, the first "Save follow-up" is refused as changed. The text stays, and a second press saves it.

## 2027-01-09, a second review of the same code

**Two bugs found.** I looked where the first review didn't, mostly by typing into the built program's forms in Chromium. The examples have 101, 102 and 103 in Pen 1, and 201 and 202 in Pen 2.

### Bugs, worst first

**1. The move form leaves out a tag that was typed, and that animal can then ship during its wait.**
- **Input:** on "Record a move", a hand ticks 101 in Pen 1. Under "Animals that moved", which says "Or type a tag from any pen", they type 201 and go on without picking it from the list. They choose Hospital, and press "Record move" with both 101 and 201 showing in that field. The veterinarian then treats an unknown animal in Hospital that day, with a 28-day wait.
- **Right answer:** both animals are moved, and so both are held (rule 2). Or else nothing is saved, and the form says that 201 wasn't taken. The form shows 201 among the animals that moved, and README.md says that the forms send what was typed.
- **What it did:** it saved the move for 101 alone, with no warning. The only sign was the count in "The move of 1 animal is recorded." 201 stayed Clear, and was shipped that day with no flag.
- **It also happens to a hand who presses Enter after each tag.** With Hospital and 101 chosen, type 201 and press Enter before the list has come. That saves the form at once, without 201. I saw it with 150 ms, 400 ms and 800 ms of network delay, and offline, where the short move was saved on reconnecting. With no delay, Enter added the tag.
- **And with any text that matches no tag.** With Hospital and 101 chosen, "102 103", "102, 103", "102 to 103" or "999", and then Enter, each saved a move of 101 alone. The arrival and group forms take lists and ranges like these.

**2. Correcting a treatment's note makes a load's sheet say that the treatment was entered late.**
- **Input:** Vera records a treatment of Pen 2, given 3 days ago with a 28-day wait. Then 102 is shipped. Then a hand records that 102 visited Pen 2 on the treatment's day. The sheet flags 102, and rightly says that a move or a correction put it in that pen. Vera now corrects the treatment, changing only its note.
- **Right answer:** the sheet still puts the flag down to the late move. The treatment, with the same pen, day and wait, was on record before the load went.
- **What it did:** the sheet, which can be printed, now says "Vera entered the treatment after the load had gone", with the time of the correction. The late move is no longer mentioned. The flag itself is still right.

### For the owner to decide, worst first
I saw each of these happen, and none clearly breaks a written rule.

1. **Changing a move's date after ticking "The whole pen" keeps animals that weren't there.** 201 came into Pen 1 yesterday. Tick the whole pen, and then set the date 3 days back. The form shows "The whole pen (3 animals)" ticked, and moves four. That lifted 201's hold from Pen 2. It's listed under "Animals that moved", but nothing points it out.
2. **Naming the animal for a pen's treatment accepts one that wasn't in that pen.** Correcting Pen 1's treatment to 201, a slip for 101, cleared all of Pen 1. The form says whom the new record holds, but not whom it lets go, or that 201 was elsewhere.
3. **A follow-up goes on covering a course's flag that gets worse.** A late visit turned "1 day early" into "11 days early", and no warning came back. Yet correcting only a treatment's note does bring the warning back.
4. **One medicine's wait stays when another is typed over it.** Pick one whose wait is 10 days, and then type the full name of one that last had 20, without picking it. The wait stays at 10.
5. **A printed sheet includes what the follow-ups say,** though ranch hands may not read that, and the sheet may go to the driver.
6. **Searching Animals for "Pen 1" finds other pens' animals,** such as 441 in Pen 3 and all of Pen 10, and "Load all" counts them. The Pen filter is exact.
7. **Changing the time zone changes how late old entries were.** A load that was marked on the evening that it left became 1 day late, once the zone was one where midnight had passed by then.

### What else I tried, and found right
- **Saved data:** upgrading a yard from an early release (f92c7ab), with a page of that release still open. A journal that was cut short, changed by a bit or missing, each of which stops the server from starting.
- **Accounts:** demoting and disabling someone whose screen is open, disabled and withdrawn invitations, and a changed password. Restarting with ADMIN_EMAIL set to a demoted owner, a disabled one or a hand.
- **Forms:** switching between kinds of treatment, typing dates by key, going back from one correction to another, and two people correcting one arrival. Leaving a form while its save is waiting or is refused, and 150 s offline. Tags that aren't ASCII, odd page numbers, and ids of the wrong kind.
- **Size:** 50,000 animals with about a dozen treatments each, 19,000 of them on the yard. Correcting a course that reached them all took 0.2 s. The Yard and Animals screens opened in under 3 s on the same machine, but their list of animals is 48 MB before compression.
