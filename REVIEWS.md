# Reviews

## 2027-01-08, of commit 0a86b8f

I ran the built server, calling it directly and through Chromium at phone and desktop sizes.
- **People:** strangers, parents and caregivers calling what isn't theirs, a parent unlinked and a caregiver demoted with a screen open, and two directors demoting each other.
- **Twice, or at once:** double taps, two doses at once, 100 races of two Everyone lefts and a Sign out, and a tick just after the report changed.
- **Forms:** half-typed times, odd dates, other time zones, Back and reload, and a child or a room that changes while a form is open.
- **Data:** a killed server, and 150 children over 250 days, where the staff's queries took under 10 ms.

I found no wrong report from the server, and no way for a parent to get another child's records. All four bugs are in the page.

### Bugs, worst first

**1. A double tap on Remove visit removes two visits.**
- Input: Mia has Acorns 8:00–9:00, Oaks 9:00–10:00 and Acorns 10:00–15:00. Acorns had lunch at 11:30 and a nap at 12:30. On a touch screen of 390×664, open Correct hours, tap Remove visit under Oaks twice, 0.2 seconds apart, and press Save hours.
- Right: only the visit to Oaks goes. The caregiver chose no other, and a double tap on Save or Tick as read counts once.
- Seen: the 10:00 visit leaves the form too, with no message. Saving gives her only 8:00–9:00, and her report loses lunch and the nap. There's no undo. It also took two at 360×640 and 375×553, and at 360×740 with four visits. It didn't with two visits, or in a window that's tall enough for the whole form.

**2. Correcting an arrival can erase a sign-out that the form never shows.**
- Input: Mia has been in Acorns since 8:00, and it had a story at 17:00. On a phone, Rosa opens Correct hours and changes Arrived to 8:30. Meanwhile another caregiver saves Everyone left, with home and 16:00. Rosa presses Save hours, Keep mine, and Save hours.
- Right: Mia has 8:30–16:00, since Rosa changed only the arrival (rule 8 in NOTES.md). At the least, Rosa is shown the sign-out before she chooses, as the form for an entry shows the other person's words.
- Seen: the first save is stopped with "Please check it" and "This changed while you were editing", but Left is still blank, and nothing in the form says what changed. After Keep mine, Mia is signed in again, since 8:30. Her parent reads the story from after pickup, and "Still here".

**3. The care form closes while it's being filled in, if the child is moved into that room.**
- Input: Mia is in Acorns. On Oaks' screen, under Children from other rooms, Rosa opens Care for Mia, chooses Injury and types what happened. Another caregiver then moves Acorns to Oaks with Everyone left.
- Right: the form stays as it was. Mia is still on that screen, and the injury can still be recorded.
- Seen: the form goes, and nothing is saved. A notice quotes the words, but the next form is a blank diaper, so Rosa has to enter it all again.

**4. The warning about naming a child misses some first names.**
- Input: enroll "Ada Roth" with a no-break space (U+00A0), as when it's pasted from a web page, and "Renée Dubois" with its accent as a separate character (U+0301). Type "Ada cried" or "Renée cried", with an ordinary é, as a room's entry.
- Right: the form warns. README.md says that it does if an enrolled child's first name is one of the words, and these look like any other names.
- Seen: no warning, though "Mia cried" gets one.

### For the owner to decide
These follow NOTES.md or README.md, and may be deliberate. I saw each one, and each could hurt someone.
- **Free text can tell one family about another's child.** "Bitten by Leo" as Mia's injury, "Swapped with Leo" as her exception and "Leo has lice" as her message all save with no warning. In a room's entry, the warning misses "mia bit leo", "MIA", Japanese, and "Sam" for a child enrolled as "Park, Sam".
- **An unread injury can go unnoticed.** Staff see its mark only in that day's list of reports, so nothing on today's screens points to yesterday's. One that's added to a day over two weeks ago isn't on the parent's first screen either.
- **A deleted dose isn't pointed out.** A parent who had ticked the report sees that it changed, but not that the medicine they read about has gone.
- **A correction can hide an exception.** Leo's "Hives after lunch", at 11:30, left his report when his arrival became 11:31. Only the room's entries say so, and only afterward. Everyone left with an earlier time drops a later bottle in the same way.
- **An own nap with no end hides the room's nap.** One at 14:20 took the place of 12:30–14:30, and the day's sleep went from two hours to none.
- **A move on an earlier day leaves the child signed in until midnight.** Moved to Oaks at 16:00 yesterday, Mia got its 18:00 supper. The report warns that nobody signed her out.
- **A move at the arrival time replaces the whole visit.** Everyone left, with Oaks and 8:00, turned a day in Acorns since 8:00 into a day in Oaks, and nothing asks first.
- **An entry in the minute of a sign-out is left out,** even if it was written first.

## 2027-01-08, a second review, of commit ed6cfcd

The code hasn't changed since the review above, so its bugs are still open, and I looked elsewhere. I ran the built server, calling it directly and through Chromium with emulated phones and tablets.
- **Accounts:** repeated and disabled invitations, odd addresses and names, a changed password, Back after signing out, an ADMIN_EMAIL that's taken, and a mail relay that's down or refuses.
- **Two people:** one entry, bottle, diaper, nap or message corrected by both, and a row that moves just before a tap.
- **Screens:** turning the device, a slow or lost connection, changing the day, one dialog over another, long names, and the list of reports with 64 children.
- **Data:** ticking reports with control characters, HTML or 1,000 emoji, amounts typed in three locales, a second server on one folder, and a data file cut short, which the server refuses to open.

I found no wrong report, and no way to get another child's records without a staff role. Both bugs are in the page.

### Bugs, worst first

**1. Turning a tablet or phone upright with a form open freezes the room's screen.**
- Input: Acorns has children signed in, and lunch at 11:30. On a touch screen of 1180×820, open Acorns, tap Add an exception, choose Mia and type "Skipped lunch". Turn the screen to 820×1180.
- Right: the form stays in view with what was typed, and can be saved or canceled.
- Seen: the form vanishes. The screen shows Who's here and looks normal, but taps do nothing, and there's no message. Turning it back brings back the form and its words, though nothing suggests that. Edit the entry does the same from 844×390, 1024×768 and 1280×800. So does a half-typed injury, if Entries was last chosen while the screen was upright.

**2. On a phone, tapping Previous day twice goes back to today.**
- Input: at 390×664 or 360×640, open today's report for a child, a room's screen or the list of reports. Tap Previous day, wait a second, and tap the same spot again.
- Right: the day before yesterday, as at 1180×820.
- Seen: after the first tap, Today is where the arrow was, so the second tap returns to today. Four taps gave yesterday, today, yesterday, today.

### For the owner to decide
These may be deliberate. I saw each one, and each could hurt someone.
- **Invite a new parent can hand out a staff account.** Di had an unused invitation as a caregiver. Inviting her address as Mia's parent sent a new link, with which she read Leo's report. The form mentions only Mia's reports, and the child's screen shows no role. An unused invitation as a director keeps its role too.
- **A disabled director's invitations still work.** Eve invited a second address as a director, and was then disabled. The link still made a director. Only its own row under People shows that it's waiting.
- **The name beside a dose may not be who gave it.** When Sam mended a spelling in Rosa's dose, it became Sam's. When Sam then changed his own name to "Rosa", the dose and the parent's report followed, and the report stayed read.
- **A tap beside a form throws it away.** A typed injury went with no question and no notice, and the next form was a blank diaper.
- **An exception to a nap that's still going on counts as no sleep.** Mia had "Slept with her teddy", with no end yet. They're awake then gave the others their sleep, and left her with none. Nothing asks for her end.
- **A slow second tap on Move here moves another child.** With six children under Children from other rooms, on a phone, two taps 0.6 seconds apart moved Ben and then Eli, whose row had taken his place. At 0.45 seconds only Ben moved.
- **The list of reports can hide what staff look for.** It stays on page 2 when the day changes, so that day's unread injury, on page 1, isn't in view. On a phone, a child's card shows "Waiting for Annabel Thompson", and "Benjamin Thompson has read it" is off the edge until it's scrolled sideways.
- **A director isn't told that an invitation was refused.** After the relay answered "no such user", the person was still listed as invited. Only the server's log says so.
