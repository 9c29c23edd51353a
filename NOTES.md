# Notes

## Rules that must always hold
1. A treatment that names an animal holds that animal until its wait is over, and no other.
2. A treatment that names only a pen holds every animal that was in that pen that day, for the full wait, wherever it goes afterward. It holds no other.
3. An animal's clear date is the day on which the last of its waits ends. It has none while it's in a pen whose course is running, unless that course's wait is 0.
4. A held animal can't be shipped, even from a screen that showed it clear, or by giving its load an earlier date. It has to be clear both today and on the day that it left. If one animal on a load is held, none of the load is marked.
5. An animal that has left can't be shipped again.
6. A shipped animal is flagged exactly when the records, as they stand now, would have blocked it on the day that it left. The late record may be a treatment, a move or a correction.
7. Nothing is dated in the future.
8. No entry in the log is ever changed or erased. A mistake is struck out by a new entry, and every entry says who made it and when.
9. Everyone does only their own job, and nobody who hasn't been invited sees anything.
10. "The whole pen" never ticks an animal that had left the yard by the end of that day.
11. A move that really happened before an animal left can still be recorded, and flags its shipment if it should.
12. Visits aside, a second move on one day changes where an animal stayed only if a hand says that it came last.
13. No move, striking out of one or corrected arrival takes a flag away without someone who follows up flags being told.
14. Correcting only a treatment's medicine, date, wait or note never changes its animals.
15. A group treatment is saved for all of its animals or for none, and holds no others.
16. A course of feed holds and flags just the animals that a treatment of its pen on each of its days would, even if nobody enters anything while it runs.
17. A follow-up never quiets a flag that has since been withdrawn and come back.
18. A load has one date, and every screen gives that date for it and for each animal on it.
19. No animal leaves before it arrived or was last moved.
20. A move is saved for just the animals that its form showed as moving, or not at all.
21. A wait that the form filled in for one medicine is never saved for another.
22. A sheet never says that a treatment was entered after a load had gone, if it was on record before. A correction that an early release saved is the exception, and still reads as a new treatment.

| | Ranch hand | Veterinarian | Shipping manager | Owner |
|-|-|-|-|-|
| See animals, holds, treatments, shipments, flags and the log | yes | yes | yes | yes |
| Add pens. Record and correct arrivals, moves and deaths | yes | | | yes |
| Record, correct and strike out treatments, including groups and courses of feed. End a course | | yes | | yes |
| Ship animals, and put back one that was marked by mistake | | | yes | yes |
| Put back a shipped animal that's flagged | | | | yes |
| Read and write what was done about a flag. Mark a withdrawn flag as seen | | yes | yes | yes |
| Invite people, see their email addresses and give out roles. Set the time zone | | | | yes |

## Other rules that a user would notice
- "Today" is the date at the yard, whatever a phone's clock says. The time zone is US Central until the owner changes it. A change is refused while it would put any entry in the future, even a renaming, and isn't logged. A zone further east ends running waits that many hours early.
- A form's date follows today until someone sets it. If midnight passes while the form is open, it says so.
- Records have a day and no time, so the day of a move counts for both pens. An animal that was in a pen for any part of a day, even the day it arrived or left, may be the one that was treated there.
- An animal is in the pen that it was last moved to. A move marked as a visit counts for its day alone.
- When a chosen animal's saved moves on that day leave it in another pen than this move's, the move form names the animal and that pen. It asks whether this move came last or earlier, with neither picked. Visits, new or old, raise no question.
- "Last" decides where those animals stayed. "Earlier" puts the move before their other moves that day, so it counts for that day, but only decides where they stayed if the others are struck out. The other chosen animals move as usual, and the log shows the answer.
- One answer covers the animals that were named, and the form asks afresh when those, the day or the pen change. If the question applies to an animal that the form didn't name, nothing is saved, and the form asks. An answer of "last" stands even if a named animal has had a further move that day.
- Of two moves on one day that were saved with no answer, the one entered last came last.
- A move needs a day between the animal's arrival and its leaving. A treatment by tag may be dated before the animal arrived, but not after it left.
- While "Animals that moved" has text that isn't blank and hasn't been picked, no move is saved, online or off. The form quotes the text, says to pick a tag or clear it, and keeps everything else.
- On the move form, "The whole pen" is the animals that are still in that pen, and on the yard, at the end of the chosen day. One that left on a later day counts.
- Once a move's date has changed, even at midnight, the form names each animal that "The whole pen" ticked and that isn't in that whole pen on the new day. Nothing is saved until the hand drops those or says to keep them. If the date was changed offline, the move is refused when the network is back, and the form asks then.
- Keeping covers just the animals that were named, and any change of date asks afresh. The date that the pen was ticked for raises no question. Nor do animals that were chosen singly, by tag or with "All that left", even if the whole pen was ticked afterward. Only the move form asks, so a group treatment's "The whole pen" doesn't.
- Animals that were shipped or taken off the yard from that pen on the chosen day are shown apart, unticked, under "Left the yard that day". A hand can choose them singly, all together or by tag. The pen that an animal left from is the last that it was moved to, so a visit doesn't count.
- Whenever the chosen animals include any that left on the move's day, the form names them all, whichever pen they left from. One that leaves while the form is open stays chosen, and is named. Saving is still allowed.
- A treatment may name a pen that seems to have been empty, since the moves into it may be entered later.
- A group is the animals whose tags were typed, together with those that were ticked. It's one log entry, and no move changes who is in it. If a tag is unknown, is given twice or is both typed and ticked, or its animal left before that day, nothing is saved, and the form names it.
- With two or more animals, the veterinarian says whether all were treated or one of them, with neither picked at first. Both hold them all, and each hold's reason says which. A group of one is saved as a treatment of that animal.
- A course of feed has a pen, a first day, and either a last day, which isn't before the first, or "still running". Courses may overlap, and each counts.
- An animal has one hold and at most one flag for a course. Its wait starts on the last of the course's days that it was in the pen, even for a visit. A move that leaves it flagged withdraws nothing.
- While a course runs, an animal that's still in the pen is Held, "on medicated feed", and isn't counted as coming clear. With a wait of 0 it's Clear, and that course gives its first day as the clear date.
- The yard screen marks a pen whose course is running. The move and arrival forms warn if their day is one of a course's days in that pen, even for a visit or a wait of 0. Either can still be saved.
- Ending a course adds an entry that's dated its last day. It's still the same course, so follow-ups still cover its flags, even one that the ending took away and that comes back. A second ending is refused, and so is a correction from a form that was opened while it ran. A fresh correction can set it running again.
- Picking a medicine from the list fills in the wait of its latest dose, unless the veterinarian has already entered a longer one. A course counts by its last day, and one that's running is the latest.
- Changing the medicine's name by typing empties a wait that the form filled in, even one that took the place of a shorter one. It never changes a wait that the veterinarian typed, or a correction's saved wait.
- A wait is 0 to 999 days, and a record's date is in 2000 or later.
- A tag has up to 20 letters, digits and hyphens, and is saved in capitals. "101 to 140" is a range, and "101-140" is one tag. An arrival, a move, a group or a load has up to 1,000 animals.
- Two animals never have the same tag at once, even if one has left.
- An animal that gets a new tag keeps its records, and its old tag becomes free. A treatment goes to the animal that has the tag now, and its form names any other that has had that tag since the treatment's day. The move form does the same for each chosen animal. Either can still be saved.
- An open load, move or correction stays with its animals when their tags change, and shows the new tags. A load also says what has changed.
- Pens have distinct names and are never removed. The log shows pens, tags and people by their present names. Only an owner can change their own name, and two people may share one.
- Renaming a pen or a person adds an entry, with the old and new names, who did it and when. Inviting someone again under another name counts. Saving the same name adds none.
- Correcting a treatment strikes out the old record and adds the new one in a single step. It stays with its animal unless the veterinarian names another, even if tags change while the page is offline. Typing the same tag again names no other.
- A correction can add animals or drop them, or narrow a pen's treatment to a group. The animals that it keeps stay the same whatever happens to their tags, whether they were left ticked or typed again.
- When a pen's treatment or course is being corrected to an animal or a group, the form names each chosen animal that wasn't in that pen at any time on the form's day. It can still be saved, since a move may be missing. The warning needs the network.
- A load is dated the day that its form showed under "Left on", which is today or one of the 7 days before. The form says which days those are. A saved load's date can't be edited.
- A load can't be dated before one of its animals arrived, made its latest move or visit, or was treated by tag or in a group. The same day is fine. A refusal names the animal, and leaves the load as it was ticked.
- A pen's treatment or course from after a load's day stops the load only while it still holds one of its animals. Once the load is saved, they count as having left on its day, so that record no longer reaches them.
- A load that really left during a wait that's on record is refused for that day, and isn't saved with a flag. Nothing stops someone giving it a later date.
- A load's log entry is dated the day that it left. The log and the sheet say how many days later it was entered.
- Shipments are listed by the day that they left, latest first. Of two on one day, the one marked last comes first.
- A load's sheet gives a cause for each flag. If the record that a correction replaced would flag that animal too, the cause is that record's, with the same name and time. Otherwise, a treatment or correction that was made after the load had gone is named as such, with its author and time. One from before puts the flag down to a late move or corrected arrival.
- For that cause, a load has gone once it's marked, whatever its date. A treatment that's struck out and entered afresh is a new one.
- Flags follow the records, so a correction can take one away. A follow-up never does. It quiets the warning on every screen for the flags that its author saw, and a new flag brings the warning back.
- A withdrawn flag that comes back warns again. Only a follow-up made since it was last withdrawn covers it, and one from a screen that hadn't heard of that withdrawal is refused.
- When a move, the striking out of one or a corrected arrival takes a flag away, the load's sheet gains a "Flag withdrawn" line for good, whoever entered the change. Each flag has a line, with the animal, the treatment, the change, and who entered it and when. That's so even if the flag was followed up, or comes back later. No other kind of change adds one, not even the ending of a course.
- Every screen says that a flag was withdrawn, and leads to its load, until the line is marked as seen. The line then says who first did so, and when. Marking covers only the lines that its author was shown, and quiets no flag.
- One follow-up can cover about 150,000 flags, and is refused if its load has more that are open.
- An animal that's taken off the yard, because it died or was entered by mistake, leaves on the day that's entered, and is never flagged, even if it was held.
- An animal that's put back counts as having been in its pen all along.
- A load that's being put together lasts until the page is reloaded.
