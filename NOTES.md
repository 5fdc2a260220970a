# Notes

## Open questions
None.

## Rules that always hold
Who may do what:
- A **parent** reads their own children's reports, and ticks them as read. They change nothing else but their own name and password.
- A **caregiver** signs children in and out, corrects hours, writes entries, exceptions and care, and reads every report. Every caregiver can work in every room, and correct any day, however old.
- A **director** does all that a caregiver does. Only a director sets up the daycare and its rooms, enrolls children, says who their parents are, and manages accounts.
- Staff can be parents too. They still see all that staff see, so rule 3 is about the other parents.
- Someone who isn't signed in sees nothing. Nobody gets an account without an invitation.

Reports:
1. My child's report has a room's entry only if my child was signed in to that room at that time, and then it always does, unless it's a nap that my child's own nap takes the place of.
2. If my child has an exception to an entry, I read the exception and never the entry. An own nap never takes the place of an exception.
3. I never learn anything of another child's hours, exceptions or care.
4. When hours, an entry or an exception are corrected, so is the report.
5. Only I can tick a report as read for me, and the tick is only for the words that I was shown.

Records:

6. A child is never in two places at once, and never leaves before arriving.
7. Nothing is recorded for a time that hasn't come yet.
8. Changing one part of my child's day leaves the rest alone. An exception goes only when it's removed or its entry is deleted, and it always goes with its entry. Care goes only when it's deleted, and its kind never changes.

Care:

9. Medicine or an injury recorded for my child is always in that day's report, until someone deletes that very record.
10. The totals always agree with the lines that I'm shown.

Everyone left:

11. Only the children that I checked are signed out or moved, and only on that day.
12. A double tap, or two of us saving at once, never signs out or moves a child twice.

Invitations and forms:

13. Inviting someone as a parent never gives them more than their own children's reports.
14. Correcting hours never undoes someone else's change that my form didn't show me.
15. Turning or resizing my screen never hides an open form, or loses what I typed in it.

## Other rules
These are the ones that neither SPEC.md nor README.md gives.

Time:
- Dates and times are the daycare's own, to the minute, and a day ends at its midnight. The clock is in UTC until a director chooses a time zone, and choosing another doesn't move the times that are recorded.
- The daycare is never open at night, so times are saved without an offset. When the clocks go back, its clock waits at 01:59 through the repeated hour, and a nap across either of the year's changes would be an hour off.
- On an earlier day, the time of a new entry, of new care and of Everyone left has to be typed.

Hours:
- A child can have several visits in a day, to any rooms.
- A child is in a room in the minute that they arrive, and not in the minute that they leave. So an entry that's written seconds before a sign-out isn't in their report. Care can have the minute of leaving too, except for a nap's start.
- A child can't leave in the minute that they arrived, whether by Sign out, Everyone left or a correction, since that's usually a double tap. A move in that minute replaces the visit.
- A child whom nobody signs out counts as signed in until the end of that day, and never on the next. Their report says so, and may have entries from after pickup until it's corrected. Staff are reminded of the ten latest missed sign-outs at a time.
- An exception, a diaper, a bottle or a nap that a child's hours no longer cover is left out of the report until they cover it again. Staff still see it, marked, and can correct it where it is or delete it.
- The refusal of hours that would leave out medicine or an injury says which and when, with the times written as the rest of the page writes them.

Entries, exceptions and care:
- An entry, an exception or care is signed by whoever last changed it.
- An exception can only be added for a child who was there, and a child has at most one to an entry.
- A diaper is wet, soiled or dry, and a bottle is 1 to 500 whole ml. Care may have up to 1,000 characters of words.
- The room's list shows the time of each child's latest diaper, bottle and medicine in that day's report.
- The medicine form lists the day's doses. If that list changes while the form is open, the next press is stopped once, since the change may not have been noticed. Whenever a dose is stopped or refused, what was typed stays.

Naps:
- A nap covers its start but not its end, and with no end it covers just its first minute. An end has to be after the start.
- A room's nap is in a report if the child was there as it began. Leaving doesn't cut it short if they were back in the room in the same minute.
- An own nap and a room's are compared as the report would show them. The room's screen doesn't count a child whose own nap takes its place among those who get the room's nap.
- Two of a child's own naps are compared as they were typed, even if one is left out.

Reading a report:
- A report opens with its number of diapers, its number of bottles and their ml, and the time slept, leaving out any that's zero. Only the naps that are shown with an end count as sleep.
- A caregiver can put one message for home on a child's report.
- A day on which a child wasn't signed in can't be ticked or given a message. If it had one before its hours were removed, staff can still change or remove it, and otherwise it goes home again if the child is signed in.
- Parents can read and tick a report while the day is still going on. Any later change to it, even a sign-out, marks it as changed, and its new lines are pointed out.
- A parent can take their tick back. Staff see everyone's ticks.
- Care counts as a line on a parent's first screen, where it can be the latest, but not under Entries in the staff's list.
- Reports that are too old for a parent's first screen are reached by date.

People and rooms:
- A parent who is added to a child can read all of that child's reports, however old, and one who is removed can read none.
- "Invite a new parent" refuses an address that has an unused invitation as staff, names that role, and mails nothing. That person can still be chosen from the list, and inviting them as a parent under People lowers their role instead.
- That list, and a child's list of parents, show the role of anyone who is staff.
- A child who is no longer enrolled can't be signed in or moved today, but can be sent home. Their days can still be read and corrected, which includes a move on an earlier day. A room lists them only on days that they came, so to add a forgotten day, a director has to enroll them again. Children are never deleted.
- Everyone who is signed in can see the names of the daycare and its rooms. Two rooms can't share a name, and a room can only be removed if it has no children, visits or entries.

The form for correcting hours:
- It stays open even if someone else's change takes away the row or the reminder that it was opened from.
- It follows the saved hours until it's touched. If they change after that, the save is stopped, and the form shows them as they now stand, along with the person's own change. Saving again keeps both.
- If both people changed the same field, even to the same value, or either added or removed a visit, the form instead starts again from the saved hours, and says what had been typed.
- A visit that someone else has left with none of its old minutes counts as removed, with another added, since the saved hours can't tell those apart.
- Two taps on one spot within half a second remove one visit.

The form for Everyone left:
- A room's screen has this button on any day on which a child is still signed in to that room. Its form lists those children, all checked, and at least one has to stay checked.
- The place is home, unless one other room is chosen. A visit to that room stays open, even on an earlier day. The screen says how many were signed out or moved.
- It's saved for all of them or for none. If a child arrived after that time, or is refused for another reason of their own, the refusal names them.
- If it's refused because a checked child's hours have changed since it was opened, it says whose, lists the children who are now in the room, and keeps the place, the time and the checks.
- A child who is signed in while the form is open joins the end of its list, unchecked. If they're checked, their hours mustn't change from then on.

Screens:
- The arrows for the previous and the next day stay where they are as the day changes.
- When a room's screen gets too narrow for both halves, it shows Entries if a new entry is half typed, and otherwise the half that was last used. An open dialog stays in front, whichever half it's from.
- When any screen's width changes, the field that's being typed in is scrolled into view.
