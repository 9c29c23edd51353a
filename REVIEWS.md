# Reviews

## 2027-01-09, after "Mark a load that left a few days ago"

**No bug found.** I read the server and the page, and drove the built server by its calls and in Chromium.

- **Dates:** a load 7 and 8 days back, tomorrow, and in years 1 and 9999. The yard's date turning over under open forms, with the date untouched, set, and set back again.
- **Callers:** a stranger, the wrong roles, inviting a member again, and two owners disabling each other. A late load racing a treatment 40 times, and one sent again after the server was killed.
- **The page:** pressing twice, saving offline and through a restart, and a pen renamed under an open form. Odd pen names, waits and tag ranges. A load of 1,000 that was printed and flagged, and a phone's screen.
- **Size:** five years of a 10,000-head yard, with one course running in Receiving throughout. That course's screen, with 100,000 animals, took 5 s. The other screens that I opened took under 1 s.

### For the owner to decide, worst first
I saw each of these happen, and none breaks a written rule. The truck leaves on Friday, and the load is marked on Monday.

1. **A load that really left during a wait gets no flag.** 302 was treated on Thursday with a 28-day wait, and that's entered before the load is. The load is refused, no warning appears, and 302 stays on the yard in the records. Had the load been entered first, it would have been flagged. If the wait ends on Sunday, the load can be dated Sunday, and its sheet says Clear. (The second question in NOTES.md.)
2. **A good load can't be marked once its pen is treated.** The pen gets a 28-day treatment on Saturday. Friday's load is refused as held, and by the time that ends, Friday is too long ago. (The first question in NOTES.md.)
3. **A move on Saturday pushes the load's date later.** Until the load is marked, its animals are still part of "The whole pen". Once they're moved with it, Friday is refused, as the ticket asks, and the refusal doesn't suggest striking out the move. Saturday is accepted, and then a late treatment whose wait ended on Saturday flags nothing.
4. **A late load gives no warning of a tag that has changed animals.** After Friday, 601 is retagged, and another animal is given 601. Ticking 601 and giving Friday ships that other animal, without a word. The move and treatment forms do warn of this.
5. **Some flags and holds go without a notice.** Correcting a wait from 28 days to 2, or ending a course on an earlier day, took away a flag that nobody had followed up, and its warning. A hand's move, dated before a pen's treatment, let a held animal ship at once. A held animal that's taken off the yard is never flagged, even with "left on a truck" as the reason. NOTES.md allows all of these.
6. **"701 - 740" and "801 thru 840" each add three animals,** one of them tagged "-" or "THRU". The arrival form's preview shows that, but it can be saved.
7. **Mending a load's date leaves a confusing history.** The only way is to put each animal back, in a dialog that says "only if it never left", and ship it again. With an earlier date, the history then has "Put back" as its latest line, above two that say "Shipped". The heading has the right date.

One small annoyance: when a load's first flag arrives while its sheet is open, the first "Save follow-up" is refused as changed. The text stays, and a second press saves it.
