# Notes

## Open questions
None.

## Rules that always hold
Who may do what:
- A **parent** reads their own children's reports, and ticks them as read. They change nothing else but their own name and password.
- A **caregiver** signs children in and out, corrects hours, writes entries, exceptions and care, and reads every report. Every caregiver can work in every room.
- A **director** does all that a caregiver does. Only a director sets up the daycare and its rooms, enrolls children, says who their parents are, and manages accounts.
- A parent who is also staff sees all that staff see, so rules 3 and 11 are about the other parents.
- Someone who isn't signed in sees nothing. Nobody gets an account without an invitation.

Reports:
1. My child's report has a room's entry only if my child was signed in to that room at that time, and then it always does, unless it's a nap that my child's own nap takes the place of.
2. If my child has an exception to an entry, I read the exception and never the entry. An own nap never takes the place of an exception.
3. I never see another child's exceptions or hours.
4. When hours, an entry or an exception are corrected, so is the report.
5. Only I can tick a report as read for me, and the tick is only for the words that I was shown.

Records:

6. A child is never in two places at once, and never leaves before arriving.
7. Nothing is recorded for a time that hasn't come yet.
8. Changing one part of my child's day leaves the rest alone. An exception goes only when it's removed, or its entry is deleted. Care goes only when it's deleted, and its kind never changes.

Care:

9. Medicine or an injury recorded for my child is always in that day's report, until someone deletes that very record.
10. The totals always agree with the lines that I'm shown.
11. I never learn anything of another child's care.

Everyone left:

12. Only the children that I checked are signed out or moved, and only on that day.
13. A double tap, or two of us saving at once, never signs out or moves a child twice.

Invitations and forms:

14. Inviting someone as a parent never gives them more than their own children's reports.
15. Correcting hours never undoes someone else's change that my form didn't show me.
16. Turning or resizing my screen never hides an open form, or loses what I typed in it.

## Other rules
- Dates and times are the daycare's own, to the minute, and a day ends at its midnight. The clock is in UTC until a director chooses a time zone. Choosing another doesn't move the times that are recorded, so it's refused while that would put the clock back behind any of them.
- The daycare is never open at night, so times are saved without an offset. When the clocks go back, its clock waits at 01:59 through the repeated hour, and a nap across either of the year's changes would be an hour off.
- A child is in a room in the minute that they arrive, and not in the minute that they leave. So an entry that's written seconds before a sign-out isn't in their report.
- A child whom nobody signs out counts as signed in until the end of that day, and never on the next. Their report says so, and may have entries from after pickup until it's corrected.
- A child can have several visits in a day, to any rooms. Moving to a room signs them out of the last one.
- A child can't be signed out in the minute that they arrived, since that's usually a double tap, and a correction can't say so either. A move in that minute replaces the visit.
- Any caregiver can correct any day, however old. An entry, an exception or care is signed by whoever last changed it.
- A room's nap is in a report if the child was there as it began. Its end is cut to the time that they left the room, unless they were back in it in the same minute. An exception has its own end, or none.
- An exception can only be added for a child who was there, and a child has at most one to an entry. Deleting an entry deletes its exceptions.
- An exception only ever stands in its entry's place. If corrected hours take the entry out of a report, the exception goes too, until they cover it again.
- A caregiver can put one message for home on a child's report.
- A day on which a child wasn't signed in has no report, so it can't be ticked or given a message. If it had one before its hours were removed, only staff get that. They can change or remove it, and otherwise it goes home again if the child is signed in.
- Parents can read and tick a report while the day is still going on. Any later change to it, even a sign-out, marks it as changed, and its new lines are pointed out.
- Each parent has their own tick, and can take it back. Staff see everyone's, and parents see only their own.
- A parent's first screen lists the last 14 days. Older reports are reached by date.
- Staff are reminded of the ten latest missed sign-outs at a time.
- A parent who is added to a child can read all of that child's reports, and one who is removed can read none. Staff can be parents too.
- "Invite a new parent" refuses an address that has an unused invitation as staff, and names that role. Nothing is changed or mailed, and they can still be chosen from the list. Inviting them as a parent under People lowers their role instead.
- That list, and a child's list of parents, show the role of anyone who is staff.
- A child who has left can't be signed in, but their days can still be corrected and read. A room lists them only on days that they came, so to add a forgotten day, a director has to enroll them again. Children are never deleted.
- The arrows for the previous and the next day stay where they are as the day changes.
- When a room's screen gets too narrow for both halves, it shows Entries if a new entry is half typed, and otherwise the half that was last used. An open dialog stays in front, whichever half it's from.
- When any screen's width changes, the field that's being typed in is scrolled into view.
- Everyone who is signed in can see the names of the daycare and its rooms. Two rooms can't share a name, and a room can only be removed if it has no children, visits or entries.

Care:
- Care is for one child. It's a diaper (wet, soiled or dry), a bottle (1 to 500 whole ml), a nap, medicine or an injury. It may have up to 1,000 characters of words, and medicine and injuries must have some.
- Its time is now, unless one is typed. It can only be given a time when the child was signed in, to any room. The minute of leaving counts too, except for a nap's start.
- It stands among a report's lines in order of time. Within a minute it follows the room's lines, in the order added, which a correction doesn't change.
- A diaper, bottle or nap that corrected hours don't cover is left out of the report until they cover it again. Staff still see it, marked, and can correct or delete it. Hours that wouldn't cover medicine or an injury are refused, saying which and when, with the times written as the rest of the page writes them.
- Care that's left out can be corrected without moving it. Only a new time has to be within the child's hours.
- A nap covers its start but not its end, and with no end it covers just its first minute. An end has to be after the start.
- A child's own nap is shown cut at the first minute that they were in no room. Two of their own naps can't overlap as typed, even if one is left out.
- An own nap takes the place of any room's nap that it overlaps, comparing both as the report would show them. The room's screen then doesn't count that child among those who get the room's nap.
- A report opens with its number of diapers, its number of bottles and their ml, and the time slept, leaving out any that's zero. Sleep counts each minute once, over all of the naps shown with an end.
- The room's list shows the time of each child's latest diaper, bottle and medicine in that day's report.
- The medicine form lists the day's doses. Medicine from a screen that didn't show them all, as they now stand, is refused, and what was typed stays. If the list changes while the form is open, the next press is stopped once too, since it may not have been noticed.
- A parent's first screen marks the days with medicine or an injury. The staff's list of reports puts those first, marked, until one of the child's parents has ticked the report as it now stands.
- Care counts as a line on a parent's first screen, and can be the latest. It isn't counted under Entries in the staff's list.

Correcting hours:
- The form stays open even if someone else's change takes away the row or the reminder that it was opened from.
- It follows the saved hours until it's touched. If they change after that, the save is stopped, and the form shows them as they now stand, along with the person's own change. Saving again keeps both.
- If both people changed the same field, even to the same value, or either added or removed a visit, the form instead starts again from the saved hours, and says what had been typed.
- A visit that someone else has left with none of its old minutes counts as removed, with another added, since the saved hours can't tell those apart.
- Two taps on one spot within half a second remove one visit.

Everyone left:
- A room's screen has this button on any day on which a child is still signed in to that room. Its form lists those children, all checked, and at least one has to stay checked.
- The place is home, unless one other room is chosen. The time is now, unless one is typed, and on an earlier day it has to be typed.
- Saving ends each checked child's visit at that time. In another room, a visit starts in that same minute and stays open, even on an earlier day. The screen says how many were signed out or moved.
- It's saved for all of them or for none. It's refused, naming a child, if they arrived after that time, would go home in the minute that they arrived, or would have medicine or an injury left out. A move in the minute of arrival replaces the visit.
- A child who is no longer enrolled can be sent home, but can't be moved today, since that would sign them in. On an earlier day a move is a correction, so they can.
- If a checked child's hours have changed since the form was opened, nothing is saved. The form says whose, lists the children who are now in the room, and keeps the place, the time and the checks.
- A child who is signed in while the form is open joins the end of its list, unchecked. If they're checked, their hours mustn't change from then on.
