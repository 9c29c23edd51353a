# Notes

## Rules that must always hold
1. A treatment that names an animal holds that animal until its wait is over, and no other.
2. A treatment that names only a pen holds every animal that was in that pen that day, for the full wait, wherever it goes afterward. It holds no other. Any part of a day counts, even the day that an animal arrived or left, so the day of a move counts for both pens.
3. An animal's clear date is the day on which the last of its waits ends. While it's in a pen whose course is running, it has none, and is Held, "on medicated feed", and not coming clear. But a course whose wait is 0 leaves it Clear, and gives its own first day as the clear date.
4. A held animal can't be shipped, even from a screen that showed it clear, or by giving its load an earlier date. It has to be clear both today and on the day that it left. If one animal on a load is held, none of the load is marked.
5. An animal that has left can't be shipped again.
6. A shipped animal is flagged exactly when the records, as they stand now, would have blocked it on the day that it left. The late record may be a treatment, a move or a correction. So a correction can take a flag away, but a follow-up never does.
7. Nothing is dated in the future. A change of time zone is refused while it would put any entry there, even a renaming.
8. No entry in the log is ever changed or erased. A mistake is struck out by a new entry, and every entry says who made it and when.
9. Everyone does only their own job, and nobody who hasn't been invited sees anything.
10. "The whole pen" ticks just the animals that are still in that pen, and on the yard, at the end of the chosen day. One that left on a later day counts.
11. A move that really happened before an animal left can still be recorded, and flags its shipment if it should.
12. Visits aside, a second move on one day changes where an animal stayed only if a hand says that it came last. "Earlier" puts it before the animal's other moves that day, so it counts for that day, but only decides where the animal stayed if the others are struck out.
13. No move, striking out of one or corrected arrival takes a flag away without someone who follows up flags being told. Every screen says that a flag was withdrawn, and leads to its load, until that's marked as seen.
14. Correcting only a treatment's medicine, date, wait or note never changes its animals. The animals that any correction keeps stay the same whatever happens to their tags, even while the page is offline, and whether they were left as they were or typed again.
15. A group treatment is saved for all of its animals or for none, and holds no others. It's one log entry, and no move changes who is in it.
16. A course of feed holds and flags just the animals that a treatment of its pen on each of its days would, even if nobody enters anything while it runs. An animal has one hold and at most one flag for it, and its wait starts on the last of the course's days that it was in the pen, even for a visit.
17. A follow-up quiets the warning only for the flags that its author saw, and never for one that has since been withdrawn and come back. One from a screen that hadn't heard of that withdrawal is refused.
18. A load has one date, which is the day that its form showed under "Left on". Its log entry and every screen give that date for it and for each animal on it.
19. No animal leaves before it arrived or made its latest move or visit, and no load is dated before one of its animals was treated by tag or in a group. The same day is fine.
20. A move is saved for just the animals that its form showed as moving, or not at all. So text under "Animals that moved" that isn't blank and hasn't been picked stops it, online or off. The form quotes the text, says to pick a tag or clear it, and keeps everything else.
21. A wait that the form filled in for one medicine is never saved for another. Typing over the name empties it, even if it took the place of a shorter one. That never changes a wait that the veterinarian typed, or a correction's saved wait.
22. A sheet never says that a treatment was entered after a load had gone, if it was on record before. A correction that an early release saved is the exception, and still reads as a new treatment.

## Who does what
| | Ranch hand | Veterinarian | Shipping manager | Owner |
|-|-|-|-|-|
| See animals, holds, treatments, shipments, flags and the log | yes | yes | yes | yes |
| Add pens. Record and correct arrivals, moves and deaths | yes | | | yes |
| Record, correct and strike out treatments, including groups and courses of feed. End a course | | yes | | yes |
| Ship animals, and put back one that was marked by mistake | | | yes | yes |
| Put back a shipped animal that's flagged | | | | yes |
| Read and write what was done about a flag. Mark a withdrawn flag as seen | | yes | yes | yes |
| Invite people, see their email addresses and give out roles. Set the time zone | | | | yes |

## Other rules that a user would notice

### Dates
- "Today" is the date at the yard, whatever a phone's clock says. The time zone is US Central until the owner changes it, which isn't logged. A zone further east ends running waits that many hours early.
- A record's date is in 2000 or later. A form's date follows today until someone sets it, and the form says so if midnight passes.

### Animals, pens and people
- A tag has up to 20 letters, digits and hyphens, and is saved in capitals. Two animals never have the same tag at once, even if one has left.
- An arrival, a move or a group has up to 1,000 animals, as a load does.
- An animal that gets a new tag keeps its records, and its old tag becomes free. A typed tag means the animal that has it now. The treatment and move forms name any other that has had a chosen tag since the record's day, and can still be saved.
- An open load or move stays with its animals when their tags change, as a correction does. All three show the new tags, and a load says what has changed.
- An animal that's taken off the yard, because it died or was entered by mistake, leaves on the day that this is entered. One that's put back counts as having been in its pen all along.
- Pens have distinct names and are never removed. Two people may share a name, and only an owner can change their own. Owners can demote or disable each other.
- The log shows pens, tags and people by their present names. Renaming a pen or a person adds an entry with both names, as does inviting someone again under another name. Saving the same name adds none.

### Moves
- An animal is in the pen that it was last moved to, and leaves from that one. A move marked as a visit counts for its day alone. A move needs a day between the animal's arrival and its leaving.
- Animals that left the yard from the shown pen on the chosen day are listed apart, unticked, under "Left the yard that day". A hand can choose them singly, all together or by tag.
- The form names every chosen animal that left on the move's day, from any pen, and can still be saved. One that leaves while the form is open stays chosen.
- **Last or earlier.** When a chosen animal's saved moves on that day leave it in another pen than this move's, the form names the animal and that pen. It asks whether this move came last or earlier, with neither picked, and the log shows the answer. Visits, new or old, raise no question. Of two moves on one day that were saved with no answer, the one entered last came last.
- One answer covers the animals that were named, and the others move as usual. The form asks afresh when the named animals, the day or the pen change. If the question applies to an animal that wasn't named, nothing is saved, and the form asks. An answer of "last" stands even if a named animal has had a further move that day.
- **Drop or keep.** Once a move's date has changed, even at midnight, the form names each animal that "The whole pen" ticked and that isn't in that whole pen on the new day. Nothing is saved until the hand drops or keeps those. If the date was changed offline, the move is refused when the network is back, and the form asks then.
- Keeping covers just the animals that were named, and any change of date asks afresh, except back to the one that the pen was ticked for.
- Only the move form's "The whole pen" asks that. Animals that were chosen singly, by tag or with "All that left" raise no question, even if the whole pen was ticked afterward. On a group treatment, one that wasn't there on the new day stays ticked, under "Other animals".

### Treatments
- A wait is 0 to 999 days. Picking a medicine from the list fills in the wait of its latest dose, unless the veterinarian has already entered a longer one. A course counts by its last day, and one that's running is the latest.
- A treatment by tag may be dated before the animal arrived, but not after it left. One may name a pen that seems to have been empty, since the moves into it may be entered later.
- A group is the animals whose tags were typed, together with those that were ticked. If a tag is unknown, is given twice or is both typed and ticked, or its animal left before that day, nothing is saved, and the form names it.
- With two or more animals, the veterinarian says whether all were treated or one of them, with neither picked at first. Both hold them all, and each hold's reason says which. A group of one is saved as a treatment of that animal.
- Correcting a treatment strikes out the old record and adds the new one in a single step. It can add animals or drop them, or narrow a pen's treatment to a group, which keeps those of its animals. Narrowing a pen's to one ear tag names the animal that has the tag when it's saved.
- When a pen's treatment or course is being narrowed, the form names each chosen animal that wasn't in that pen at any time on the form's day. It can still be saved, since a move may be missing. The warning needs the network.

### Courses of feed
- A course has a pen, a first day, and either a last day, which isn't before the first, or "still running". Courses may overlap, and each counts.
- The yard screen marks a pen whose course is running. The move and arrival forms warn if their day is one of a course's days in that pen, even for a visit or a wait of 0. Either can still be saved.
- Ending a course adds an entry that's dated its last day. It's still the same course, so follow-ups still cover its flags, even one that the ending took away and that comes back.
- A second ending is refused, and so is a correction from a form that was opened while the course ran. A fresh correction can set it running again.

### Loads
- The form says which days a load may have left on. A refusal names up to three animals and counts the rest, and leaves the load as it was ticked. A load that's being put together lasts until the page is reloaded.
- A pen's treatment or course from after a load's day stops the load only while it still holds one of its animals. Once the load is saved, they count as having left on its day, so that record no longer reaches them.
- Shipments are listed by the day that they left, latest first. Of two on one day, the one marked last comes first. The log and the sheet say how many days later a load was entered.

### Flags
- A load's sheet gives a cause for each flag. If the record that a correction replaced would flag that animal too, the cause is that record's, with the same name and time. Otherwise, a treatment or correction that was made after the load had gone is named as such, with its author and time. One from before puts the flag down to a late move or corrected arrival.
- For that cause, a load has gone once it's marked, whatever its date. A treatment that's struck out and entered afresh is a new one.
- Each withdrawn flag has a "Flag withdrawn" line on its load's sheet for good, whoever made the change, and even if the flag was followed up or comes back. The line has the animal, the treatment, the change, and who entered it and when. A move that leaves an animal flagged for a course withdraws nothing.
- Marking as seen covers only the lines that its author was shown, and quiets no flag. Each line then says who first marked it, and when.
- One follow-up can cover about 150,000 flags, and is refused if its load has more that are open.
