# Notes

## Open questions
- **Does an exception show if the child wasn't there?** The spec says that it always replaces its entry. Here it only ever stands in its entry's place. If corrected hours take the entry out of a report, the exception goes too, and it comes back if they're corrected again.
- **Is a child there in the minute that they leave?** Here the minute of arrival counts and the minute of leaving doesn't, so a child who changes rooms at 10:00 is in just one of them.
- **What if nobody signs a child out?** Here they count as signed in until the end of that day, and never on the next. The report says so, and caregivers are reminded until one of them corrects it.
- **Does a caregiver belong to one room?** Here every caregiver can work in every room, since they cover for each other.

## Rules that always hold
Who may do what:
- A **parent** reads their own children's reports, and ticks them as read. They change nothing else but their password.
- A **caregiver** signs children in and out, corrects hours, writes entries and exceptions, and reads every report.
- A **director** does all that a caregiver does. Only a director sets up the daycare and its rooms, enrolls children, says who their parents are, and manages accounts.
- Someone who isn't signed in sees nothing. Nobody gets an account without an invitation.

Reports:
1. My child's report has a room's entry only if my child was signed in to that room at that time, and then it always does.
2. If my child has an exception to an entry, I read the exception and never the entry.
3. I never see another child's exceptions or hours.
4. When hours, an entry or an exception are corrected, so is the report.
5. Only I can tick a report as read for me, and the tick is only for the words that I was shown.

Records:

6. A child is never in two places at once, and never leaves before arriving.
7. Nothing is recorded for a time that hasn't come yet.

## Other rules
