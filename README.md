# One Note, Every Child

A daycare's daily report. Caregivers sign children in and out, one at a time or a whole room at once, and write each meal, nap and activity once for the room, with an exception for any child whose day went differently. They record diapers, bottles, naps, medicine and injuries for one child at a time. Parents read just what happened while their own child was there, and tick it as read. A director sets up the rooms, the children and the accounts. NOTES.md has the rules.

## Starting it

    ADMIN_EMAIL=you@example.com ADMIN_PASSWORD=choose-a-password stet run --watch

Open http://127.0.0.1:8081 and sign in as that director. The first screen lists what to set up. Everyone else gets an invitation by mail, which `stet run` prints instead of sending. That command and the tests need Node 22.15 or later, and the scripts in test/ need Python 3.9.

    stet prove --thorough
    stet test --thorough --scripts
    stet accept    # after changing a saved type

To read the code, start with src/report.stet, which assembles a report. share/care.stet says how care fits a child's hours, src/state.stet has the data and its rules, and src/access.stet says who may see what. The screens are in site/src/.

## What's proved

The numbers are those of the rules in NOTES.md. src/records.stet and the ends of src/report.stet, src/attendance.stet and share/care.stet define the words that the claims use.

- **A report has a line for each entry that the child was signed in for, and for no other entry,** in order of time (1). It leaves out just a room's nap that overlaps an own nap, as both would be shown, and has no exception. If the child has an exception, the line has its words, author and end, and nothing of the room's note (2). A nap ends when the caregiver said, or at the first minute that the child wasn't in the room if that's sooner. A day without hours sends a parent no lines and no message. This is proved of what `child_report.get` sends, from the saved rows of that child and date.
- **It has a line for each piece of care within the child's hours, and for no other.** That's as it was typed, except that a nap is cut at the first minute in no room. Within a minute, care follows the room's lines. That it keeps the order in which it was added is only tested.
- **Medicine and injuries stay in the report** (9). It has all that are within the child's hours, no mutation puts or leaves one outside them, and care is only ever removed by itself.
- **The totals that are sent agree with the lines that are sent,** with each minute of sleep counted once (10). That the page draws each line once is only tested.
- **Medicine is only added if the page sent back each of the day's doses,** with its present time and words. Care is only given a new time that's within the child's hours, and an own nap is only saved if it overlaps none of their others. That medicine and injuries need words is only tested.
- **A day on a parent's first screen is marked just when its report has medicine or an injury.** So is a child's summary for staff, unless one of their parents has ticked the report as it stands. Putting those first, and the latest times in a room's list, are only tested.
- **Staff and a child's own parents get that report, and nobody else does.** A parent's first screen lists just their own children, and each day on it agrees with that day's report. It leaves out no recent day on which the child came. That those are the last 14 days, latest first, is only tested.
- **Another child's hours, exceptions, care and message make no difference to any query that a parent may call,** or to the answer when they tick or untick (3, 11). Nor do anyone else's ticks, even for the same child. This leaves out a parent who is also staff. See src/privacy.stet. That a parent isn't sent another child's name, or a room's entry beside the report, is only tested. That the routes for accounts give nothing away is only tested, as is refusing a parent the staff's queries. Nothing checks how long a reply takes.
- **A correction to hours, an entry, an exception or care saves what was typed, and the next report follows it** (4). See src/corrections.stet.
- **Signing in or out puts a child in that room, or in none, from this minute on,** and doesn't change where they were before it. A new entry or new care holds what was typed, with the daycare's time if none was.
- **Everyone left changes only the hours of the children that the page sent, and only on that day** (12). Each of them was still signed in to that room, with the hours that the page sent. From the typed time on, or the daycare's if none was typed, they're in just the chosen room or in none, and where they were before it hasn't changed. That the page sends just the checked children, with the hours that the form listed, is only tested. So is that a refusal saves none of them.
- **Of two saves of Everyone left for one room and day, one after the other, only one can have any given child** (13). That the store takes simultaneous saves in turn is taken on trust, and tested.
- **A change leaves the rest of the day alone** (8). Each other mutation of hours, an entry, an exception, care, a message or a tick changes that one thing, and no other record. Deleting an entry also deletes its exceptions, and no others.
- **A tick saves exactly the report that the parent's page sent back.** A parent sees a report as read only while it's the same as the one in their own tick (5).
- **A child is never in two places at once, and never leaves before arriving** (6).
- **Editing a child doesn't change their parents,** and linking or unlinking a parent changes just that pair. Withdrawing an invitation unlinks that person, and nobody else. Inviting a parent links one account to that child, and changes no other link. That it's the invited account is only tested.
- **No change of time zone puts the clock back behind a saved time** (7).
- **No mutation breaks these rules,** which are also checked at each write:
  - Only a director changes the daycare, its rooms, its children or their parents, and such a change touches no hours, entries, exceptions, care or messages.
  - Only staff write those records, and only a director sets someone else's name.
  - Whenever a day's hours change, each of its visits lasts at least a minute.
  - A parent ticks only for themselves and their own child (5).
  - No hours, entry, care or exception's end is saved for a time that the daycare's clock hasn't reached (7).
  - An exception is removed only with its entry, or by a change that leaves the entries and the rest of that child's day alone (8).
  - Care keeps its kind, and is removed only by a change that leaves the entries and the rest of that child's day alone (8).
  - A day's hours go on covering all of its medicine and injuries (9).

The proofs take Stet's store and sign-in on trust. They start from the daycare's clock, and working that out from the time zone is only tested. They say what a mutation does if it's accepted. That a valid one is accepted is only tested, as is refusing one from a screen that's out of date.

## What's checked at run time

A request panics if it finds a child's day under another child's id, or is to change an entry that's under another's. It's proved that no mutation saves one there. Adding care also checks on every call that its new id is unused, so that it can't replace other care.

## What's only tested

Everything else, including all of the page, the staff's lists and the managing of accounts.
- src/model.tests takes generated steps on the server and on a plain model of NOTES.md. After each, it compares whether the step was accepted, and both children's reports, totals and ticks on two days.
- src/clock.tests has the days on which the clocks go forward and back. The daycare is closed at those hours.
- test/old_data.py opens a data folder from before there was care, and checks that its reports are still read. No proof covers the upgrade of their ticks.
- test/large_day.py gives the built server a child with a nap in every minute, and the longest words.
- test/large_room.py moves a room of 600 children and sends them home, one of them after a visit in every minute.
- Scenes open the real page for several people, and read back its lists, counts and bars. They also try screens that are out of date, two caregivers acting at once, lost replies, crashes, midnight, and strangers who call the server directly.

Nothing can stop a caregiver from writing about one child in a room's entry. The form warns them if an enrolled child's first name is one of its words, with the same capitals. That misses a nickname, or a language that's written without spaces.

## Stet's parts

The page uses the starter's look, extra/data_table, dialogs, menus, toasts, comboboxes, avatars and icons. It leaves out these, which might have fit:
- Tabs show one panel at a time, and a room's two halves are side by side except on a phone. That gets the look's segmented buttons.
- The kinds of care are radio buttons and not tabs, since they're a field of one form.
- Panes would let those halves be resized, which neither needs.
- MultiSelect removes a chip at a press of Backspace. A parent is added or removed one at a time, since that decides who can read a child's reports.
- The children in Everyone left are checkboxes, and not a table or a MultiSelect. They're one field of a form, with nothing to sort or search, and on a phone each check should be in view and take one tap.

## Putting it online
Stet's pages are experimental.

For a hosting service, run `stet release --verify --target x86_64-linux-gnu` and then `stet deploy docker`, which adds a Dockerfile and out/backup. Ship everything in out/, and give it these settings. `stet doc DEPLOY BACKUPS` has the rest.
- HOST=0.0.0.0 serves other machines, and PORT is 8080 by default. HOSTS lists the names that people call it by, separated by commas, such as notes.example.com or a router's nas.lan or nas.fritz.box. The server refuses any other, apart from an address or a local name such as localhost.
- STET_BEHIND_PROXY=https says that a proxy in front of it handles TLS. With no proxy, as on a local network, set it to `none`. Passwords and cookies then travel unencrypted.
- DATA is the folder that it saves in, which has to be on a disk that lasts. After the first start, set DATA_THERE=1, so that it won't start empty if that disk is missing. Back it up with `out/backup --from FOLDER --to NEW_FOLDER`, and never with cp. Take a backup before installing the release that adds care, since going back from it needs one.
- ADMIN_EMAIL and ADMIN_PASSWORD add a director. Use an address that's yours, since its mail can reset the password. If no director can sign in, a new address adds another. Any director can demote or disable the others.
- SMTP is the mail relay's HOST:PORT, and SMTP_LOGIN is user:password@HOST if it needs a login. MAIL_FROM is the sender's address, and SITE_URL is where a mail's links lead.
