# Notes

## Open questions for the owner
1. **Which day does a wait end?** The app counts by the calendar: a 10-day wait that starts on March 1 is clear on March 11, from midnight. A label that counts 24-hour periods could end later that same day. If the yard ships in the morning, the veterinarian should add a day.
2. **Does the day of a move count for both pens?** The app says yes. Records have a day and no time, so an animal that was in a pen for any part of a day, even the day it arrived or was shipped, may be the one that was treated there.
3. **May a shipment be entered after the truck has gone?** The app says no. A shipment is dated the day that it's marked, since an earlier date would be a way round a hold.
4. **Are ear tags reused?** The app assumes not. Two animals never have the same tag, even after one has left, so a late record can't land on the wrong one.

## Rules that must always hold
1. A treatment that names an animal holds that animal until its wait is over, and no other.
2. A treatment that names only a pen holds every animal that was in that pen that day, for the full wait, wherever it goes afterward. It holds no other.
3. An animal's clear date is the day on which the last of its waits ends.
4. A held animal can't be shipped, even from a screen that showed it clear. If one animal on a load is held, none of the load is marked.
5. No animal is shipped twice.
6. A shipped animal is flagged exactly when the records, as they stand now, would have blocked it on the day that it left. The late record may be a treatment, a move or a correction.
7. Nothing is dated in the future.
8. Nothing in the log is ever changed or erased. A mistake is struck out by a new entry, and every entry says who made it and when.
9. Everyone does only their own job, and nobody who hasn't been invited sees anything.

| | Ranch hand | Veterinarian | Shipping manager | Owner |
|-|-|-|-|-|
| See animals, holds, treatments, shipments, flags and the log | yes | yes | yes | yes |
| Add pens. Record and correct arrivals, moves and deaths | yes | | | yes |
| Record, correct and strike out treatments | | yes | | yes |
| Ship animals, and take back one that was marked by mistake | | | yes | yes |
| Read and write what was done about a flag | | yes | yes | yes |
| Invite people, see their email addresses and give out roles. Set the time zone | | | | yes |

## Other rules that a user would notice
- "Today" is the date at the yard, whatever a phone's clock says. The time zone is US Central until the owner changes it.
