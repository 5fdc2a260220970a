# One Note, Every Child

A daycare's daily report. Caregivers sign children in and out, one at a time or a whole room at once, and write each meal, nap and activity once for the room, with an exception for any child whose day went differently. They record diapers, bottles, naps, medicine and injuries for one child at a time. Parents read just what happened while their own child was there, and tick it as read. A director sets up the rooms, the children and the accounts. NOTES.md has the rules.

## Starting it

    ADMIN_EMAIL=you@example.com ADMIN_PASSWORD=choose-a-password stet run --watch

Open http://127.0.0.1:8081 and sign in as that director. The first screen lists what to set up. Everyone else gets an invitation by mail, which `stet run` prints instead of sending. That command and the tests need Node 22.15 or later, and the scripts in test/ need Python 3.9.

    stet prove --thorough
    stet test --thorough --scripts
    stet accept    # after changing a saved type

To read the code, start with src/report.stet, which assembles a report. share/care.stet says how care fits a child's hours, src/state.stet has the data and its rules, and src/access.stet says who may see what. The screens are in site/src/.

## What's proved

The numbers are those of the rules in NOTES.md. These limits apply to everything below:
- **The proofs are about the server,** but for one about the hours form. That the page shows what it's sent, and sends what a person saw, typed and checked, is only tested.
- **They say what a change does if it's accepted.** That a valid one is accepted is only tested. So is refusing one from a screen that's out of date, except where a rule below says so.
- **They start from each person's role and the daycare's clock.** That only a director gives roles, and that the clock follows the time zone, are only tested.
- **They take Stet's store and sign-in on trust,** including that changes are saved one at a time, and that a refused one saves nothing.

### Reports
- **A report has each entry that the child was signed in to that room for, and no other,** in order of time (1). The one thing left out is a room's nap that overlaps the child's own, unless they have an exception to it.
- **An exception always replaces the room's words** (2), with its own author and end.
- **A report has all of the care that's within the child's hours, and no other,** as it was typed. Within a minute, care follows the room's entries. That it keeps the order in which it was added is only tested.
- **A nap is cut short when the child leaves:** a room's nap when they leave that room, and their own when they're in no room.
- **Recorded medicine and injuries are always in the report** (9). No change can leave one outside the child's hours.
- **The totals agree with the report's lines** (10), and each minute of sleep counts once.
- **The report follows each correction** to hours, an entry, an exception or care (4).
- **A parent gets no lines and no message for a day on which the child has no hours.**
- **A tick is for just the report that the parent sent back** (5). They see it as read only while it's still the same.
- **A parent's first screen has just their own children, and each recent day on which they came.** Each day agrees with its report, and is marked if that has medicine or an injury, and not otherwise. That "recent" means 14 days, latest first, is only tested.
- **Staff get the same mark until one of the child's parents has ticked the report as it stands.** That their list has every child who came, with the marked ones first, is only tested.

### Who sees and changes what
- **Staff and a child's own parents can read that child's report, and nobody else can.**
- **Nothing on a parent's screens depends on another child's hours, exceptions, care or message, or on anyone else's ticks** (3). Nor does the answer when they tick or untick.
  - This doesn't cover a parent who is also staff, what a caregiver writes about one child in another's report, or how long a reply takes.
  - It's only tested that a parent is refused the staff's screens, is sent no other child's name and no entry beside the report, and learns nothing by signing in or resetting a password.
- **Only staff write hours, entries, exceptions, care and messages.**
- **Only a director changes the daycare, its rooms, its children or their parents,** and that touches nothing that staff have recorded. Only a director sets someone else's name.
- **A parent ticks only for themselves and their own child** (5).
- **Adding or removing a child's parent changes no other child or parent,** and editing a child changes nobody's parents. Withdrawing an invitation removes just that person, from all of their children. Inviting a parent adds one person to that child, but that it's the invited person, and that they get no staff role (13), are only tested.

### Changes to a day
- **An entry, an exception, care or corrected hours are saved as they were typed.** A new entry or new care with no time gets the daycare's time.
- **A change leaves the rest of the day alone** (8). Care never changes its kind, and goes only when that very record is deleted. An exception goes only when it's removed, or when its entry is deleted, which removes all of that entry's. A child's hours for a day count as one thing here, so correcting one time saves all of the form's visits over the old ones.
- **When the hours form combines two people's changes, it keeps each field that either changed, and changes no other** (14). When it combines them and when it starts again are only tested, as are matching their visits, stopping the save and showing the result.
- **Signing in or out puts a child in that room, or in none, from this minute on.** Where they were before it doesn't change.
- **Everyone left changes only the hours of the children who were sent, and only on that day** (11). From its time on they're in just the chosen room, or in none, and where they were before it doesn't change. It's refused unless each is still signed in to the room, with the hours that were sent.
- **Saving Everyone left twice in a row, for the same room and day, never signs out or moves a child twice** (12).
- **A child is never in two places at once, and never leaves before arriving** (6). Each save checks this, and refuses hours that break it. Each visit that's saved lasts at least a minute.
- **Care can only be added at, or moved to, a time within the child's hours,** and two of a child's own naps can't overlap.
- **Medicine is refused unless the page sends back each of the day's doses,** with its present time and words. That medicine and injuries need words is only tested.
- **Nothing is recorded for a time that hasn't come yet** (7), and no change of time zone puts the clock back behind a record.

Most claims are beside the code that they're about. The rest are in src/privacy.stet, src/corrections.stet and `State.rules` in src/state.stet. src/records.stet and the ends of src/report.stet, src/attendance.stet and share/care.stet define the words that they use.

## What's checked at run time

Each write is checked against `State.rules`, and isn't saved if it breaks one. A request panics if it finds a child's day under another child's id, or is to change an entry that's under another's. It's proved that no mutation saves one there. Adding care also checks on every call that its new id is unused, so that it can't replace other care.

## What's only tested

Everything else, including the rest of the page, the staff's lists and the managing of accounts.
- src/model.tests takes generated steps on the server and on a plain model of its rules. After each, it compares whether the step was accepted, and both children's reports, totals and ticks on two days.
- src/clock.tests has the days on which the clocks go forward and back. The daycare is closed at those hours.
- src/parents.tests draws what has happened to an address before it's invited as a parent, and checks what its link opens (13).
- src/hours_form.tests draws what two people change in one child's hours (14), and double-taps Remove visit in each row.
- src/turning.tests takes the forms that open, and the one for a new entry, through five sizes of screen (15). src/changing_day.tests measures the day's arrows at eight widths. Both use Chromium, and no real phone.
- test/old_data.py opens a data folder from before there was care, and checks that its reports are still read. No proof covers the upgrade of their ticks.
- test/large_day.py gives the built server a child with a nap in every minute, and the longest words.
- test/large_room.py moves a room of 600 children and sends them home, one of them after a visit in every minute.
- Scenes open the real page for several people, and read back its lists, counts and bars. They also try screens that are out of date, two caregivers acting at once, lost replies, crashes, midnight, and strangers who call the server directly.

## Limits that could hurt someone

Nothing can stop a caregiver from writing about one child where another's parents will read it. The form for a room's entry warns them if an enrolled child's first name is one of its words, with the same capitals. That misses a nickname, or a language that's written without spaces. The forms for an exception, care and a message give no warning.

- That warning also misses a child who was enrolled as "Park, Sam", with a no-break space, or with an accent as a separate character.
- A disabled director's invitations still work, even one for a new director, until they're withdrawn under People.
- A director isn't told when the mail relay refuses an invitation. The person is still listed as invited.
- The name beside a dose may not be who gave it. It's whoever last corrected it, under their present name, and a change of name doesn't mark a report as changed.
- A parent who had read about a dose that's then deleted is told that the report changed, but not what has gone.
- Staff see an unread injury only in that day's list of reports, and one that's added to a day over two weeks ago isn't on the parent's first screen.
- The list of reports stays on its page when the day changes, so that day's unread injury may be on an earlier one.
- On a phone, that list can show that one parent hasn't read a report, with the other's tick off the edge until it's scrolled sideways.
- A tap beside a dialog closes it without asking, and throws away what was typed, even an injury.
- A care form that's opened under Children from other rooms closes unsaved if someone moves the child into that room. A notice quotes its words.
- Two taps on Move here, over half a second apart, can also move the child whose row has taken the first one's place.
- Nothing asks first when corrected hours or Everyone left take an exception, a diaper, a bottle or a nap out of a report.
- An own nap with no end takes the place of a room's nap that it falls in, and the report then counts no sleep for either.
- "They're awake" doesn't end an exception to that nap, so the child gets no sleep for it until someone adds its end.
- A report can be too large to tick, since a tick sends all of it back and the server takes about 2 MB. One with 600 care notes of 1,000 accented letters is, for a caller who sends them as JSON escapes. The page sends them as UTF-8, which fits about 950 notes of "é".

## Stet's parts

The page uses the starter's look, extra/data_table, dialogs, menus, toasts, comboboxes, avatars and icons. It leaves out these, which might have fit:
- Tabs show one panel at a time, and a room's two halves are side by side except on a phone. That gets the look's segmented buttons.
- The kinds of care are radio buttons and not tabs, since they're a field of one form.
- Panes would let those halves be resized, which neither needs.
- MultiSelect removes a chip at a press of Backspace. A parent is added or removed one at a time, since that decides who can read a child's reports.
- The children in Everyone left are checkboxes, and not a table or a MultiSelect. They're one field of a form, with nothing to sort or search, and on a phone each check should be in view and take one tap.

## Putting it online
Stet's pages are experimental.

For a hosting service, run `stet release --verify --target x86_64-linux-gnu` and then `stet deploy docker`, which adds a Dockerfile and out/backup. Ship everything in out/, and give it these settings. `stet doc DEPLOY BACKUPS` has the rest.
- HOST=0.0.0.0 serves other machines, and PORT is 8080 by default. HOSTS lists the names that people call it by, separated by commas, such as notes.example.com or a router's nas.lan or nas.fritz.box. The server refuses any other, apart from an address or a local name such as localhost.
- STET_BEHIND_PROXY=https says that a proxy in front of it handles TLS. With no proxy, as on a local network, set it to `none`. Passwords and cookies then travel unencrypted.
- DATA is the folder that it saves in, which has to be on a disk that lasts. After the first start, set DATA_THERE=1, so that it won't start empty if that disk is missing. Back it up with `out/backup --from FOLDER --to NEW_FOLDER`, and never with cp. Take a backup before installing the release that adds care, since going back from it needs one.
- ADMIN_EMAIL and ADMIN_PASSWORD add a director. Use an address that's yours, since its mail can reset the password. If no director can sign in, a new address adds another. Any director can demote or disable the others.
- SMTP is the mail relay's HOST:PORT, and SMTP_LOGIN is user:password@HOST if it needs a login. MAIL_FROM is the sender's address, and SITE_URL is where a mail's links lead.
