# Notes

## Open questions
- **Is the daycare ever open in the night that the clocks go back?** Saved times can't tell the two 01:30s apart. Here the daycare's clock waits at 01:59 through the repeated hour, so that nothing is recorded out of order. All of that hour then counts as one minute: a child who arrives during it gets all of its entries and can't be signed out until it's over, and one who leaves during it gets none. A nap across either of the year's changes is shown an hour too long or too short. Overnight care would need times that are saved with their offset.
- **Does an exception show if the child wasn't there?** The spec says that it always replaces its entry. Here it only ever stands in its entry's place. If corrected hours take the entry out of a report, the exception goes too, and it comes back if they're corrected again.
- **Is a child there in the minute that they leave?** Here the minute of arrival counts and the minute of leaving doesn't, so a child who changes rooms at 10:00 is in just one of them. But an entry that's written seconds before a sign-out then drops out of that child's report, with its exception, until someone corrects a time. The alternative is to save seconds.
- **What if nobody signs a child out?** Here they count as signed in until the end of that day, and never on the next. The report says so, and caregivers are reminded until one of them corrects it. Meanwhile the parents can read entries from after pickup. The alternative is to hold that report back once the day is over.
- **Does a caregiver belong to one room?** Here every caregiver can work in every room, since they cover for each other.
- **May a parent who is also staff see other children's exceptions and hours?** The spec says that parents never do. Here they see all that other staff see. The alternative is to require a separate account for each role.
- **Should a new time zone move the day's times?** Here they stay, and a zone that would put the clock behind any of them is refused. So a daycare in America that starts work while still in UTC has to correct those times first, or wait for the morning. The alternatives are to convert them, or to record nothing until a zone is chosen.

## Rules that always hold
Who may do what:
- A **parent** reads their own children's reports, and ticks them as read. They change nothing else but their own name and password.
- A **caregiver** signs children in and out, corrects hours, writes entries and exceptions, and reads every report.
- A **director** does all that a caregiver does. Only a director sets up the daycare and its rooms, enrolls children, says who their parents are, and manages accounts.
- Someone who isn't signed in sees nothing. Nobody gets an account without an invitation.

Reports:
1. My child's report has a room's entry only if my child was signed in to that room at that time, and then it always does.
2. If my child has an exception to an entry, I read the exception and never the entry.
3. I never see another child's exceptions or hours.
4. When hours, an entry or an exception are corrected, so is the report.
5. Only I can tick a report as read for me, and the tick is only for the words that I was shown.

Records:

6. A child is never in two places at once, and never leaves before arriving.
7. Nothing is recorded for a time that hasn't come yet.
8. Changing one part of my child's day leaves the rest alone. An exception goes only when it's removed, or its entry is deleted.

## Other rules
- Dates and times are the daycare's own, to the minute, and a day ends at its midnight. The clock is in UTC until a director chooses a time zone. Choosing another doesn't move the times that are recorded, so it's refused while that would put the clock back behind any of them.
- A child can have several visits in a day, to any rooms. Moving to a room signs them out of the last one.
- A child can't be signed out in the minute that they arrived, since that's usually a double tap, and a correction can't say so either. A move in that minute replaces the visit.
- Any caregiver can correct any day, however old. An entry or an exception is signed by whoever last changed it.
- A nap is in a report if the child was there as it began. Its end is cut to the time that they left the room, unless they were back in it in the same minute. An exception has its own end, or none.
- An exception can only be added for a child who was there, and a child has at most one to an entry. Deleting an entry deletes its exceptions.
- A caregiver can put one message for home on a child's report.
- A day on which a child wasn't signed in has no report, so it can't be ticked or given a message. If it had one before its hours were removed, only staff get that. They can change or remove it, and otherwise it goes home again if the child is signed in.
- Parents can read and tick a report while the day is still going on. Any later change to it, even a sign-out, marks it as changed, and its new lines are pointed out.
- Each parent has their own tick, and can take it back. Staff see everyone's, and parents see only their own.
- A parent's first screen lists the last 14 days. Older reports are reached by date.
- Staff are reminded of the ten latest missed sign-outs at a time.
- A parent who is added to a child can read all of that child's reports, and one who is removed can read none. Staff can be parents too.
- A child who has left can't be signed in, but their days can still be corrected and read. A room lists them only on days that they came, so to add a forgotten day, a director has to enroll them again. Children are never deleted.
- Everyone who is signed in can see the names of the daycare and its rooms. Two rooms can't share a name, and a room can only be removed if it has no children, visits or entries.
