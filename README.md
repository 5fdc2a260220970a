# One Note, Every Child

This is a web app for a daycare's daily reports. Caregivers write each meal, nap and activity once for the whole room, and each parent reads just what happened while their own child was there.

- **Caregivers** sign children in and out, one at a time or a whole room at once with Everyone left. What they write for a room is an *entry*, and they add an *exception* to it for any child whose day went differently. Diapers, bottles, a child's own naps, medicine and injuries are *care*, which they record for one child at a time.
- **Parents** read their child's report, and tick it as read.
- **A director** sets up the rooms, the children and the accounts, and can do all that a caregiver does. Directors and caregivers together are the *staff*.

## Try it

You need `stet`, and Node 22.15 or later. Run this in the project's folder, and wait until it prints `ready 8080`:

    ADMIN_EMAIL=you@example.com ADMIN_PASSWORD=choose-a-password stet run

That starts an empty daycare, which is saved in data/. The steps below fill in yesterday, so they work at any hour. Use a wide window, since a narrow one shows half of a room's screen at a time.

1. Open http://127.0.0.1:8080, and sign in as you@example.com with the password choose-a-password. You're the director.
2. Under **Settings**, press **Save** to accept your own time zone. Type Acorns as the new room, and press **Add room**.
3. Under **Children**, press **Enroll a child**, type Mia, and press **Enroll**. Then press **Invite a new parent**, type Ann and ann@example.com, and press **Send invitation**.
4. Under **Rooms**, open **Acorns**, and press the left arrow beside the date to go to yesterday.
5. In the ⋮ menu beside Mia, choose **Correct hours**. Say that she arrived at 9:00 AM and left at 5:00 PM, and press **Save hours**.
6. Under "Write once, for the room", type Porridge with the time 8:30 AM, and press **Add for the room**. Add Pasta at 11:30 AM in the same way. The porridge says "In 0 reports", since Mia hadn't come yet.
7. Under the pasta, press **Add an exception**. Choose Mia, type Skipped lunch, and press **Add exception**.
8. Mia really came at 8:00 AM. Choose **Correct hours** again, change her arrival, and press **Save hours**. The porridge now says "In 1 report".
9. Ann's invitation was printed in the terminal instead of being mailed. Find the line that has `/reset#`, and open the link that's between its quotes in a private window. Type choose-a-password, press **Set password** and then **Sign in with it**, and sign in as ann@example.com.
10. As Ann, open yesterday's date on Mia's card. Her report has "Porridge" and "Skipped lunch", and no pasta. Press **Tick as read**.
11. As the director, open **Reports** and go to yesterday. Mia's row says "Ann has read it".

On today's screen, caregivers just press **Sign in** and **Sign out** beside each child, and leave an entry's time blank to mean now. To start over, stop the server with Ctrl-C and delete data/.

## Limits that could hurt someone

Nothing can stop a caregiver from writing about one child where another's parents will read it. The form for a room's entry warns them if an enrolled child's first name is one of its words, with the same capitals. That misses a nickname, or a language that's written without spaces. It also misses a child who was enrolled as "Park, Sam", with a no-break space, or with an accent as a separate character. The forms for an exception, care and a message give no warning.

These are the others that we know of:
- A disabled director's invitations still work, even one for a new director, until they're withdrawn under People.
- A director isn't told when the mail relay refuses an invitation. The person is still listed as invited.
- The name beside a dose may not be who gave it. It's whoever last corrected it, under their present name, and a change of name doesn't mark a report as changed.
- A parent who had read about a dose that's then deleted is told that the report changed, but not what has gone.
- Staff see an unread injury only in that day's list of reports, and one that's added to a day over two weeks ago isn't on the parent's first screen.
- The list of reports stays on its page when the day changes, so that day's unread injury may be on an earlier one.
- On a phone, that list can show that one parent hasn't read a report, with the other's tick off the edge until it's scrolled sideways.
- A tap beside a dialog closes it without asking, and throws away what was typed, even an injury.
- A care form that's opened under Children from other rooms closes unsaved if someone moves the child into that room. A notice quotes its words.
- Two taps on Move here, over half a second apart, can also move the child whose row has taken the first one's place.
- Nothing asks first when corrected hours or Everyone left take an exception, a diaper, a bottle or a nap out of a report.
- A child's own nap with no end takes the place of a room's nap that it falls in, and the report then counts no sleep for either.
- "They're awake" doesn't end an exception to that nap, so the child gets no sleep for it until someone adds its end.
- A report can be too large to tick, since a tick sends all of it back and the server takes about 2 MB. One with 600 care notes of 1,000 accented letters is, for a caller who sends them as JSON escapes. The page sends them as UTF-8, which fits about 950 notes of "é".

## What's proved

The prover shows that each line here holds for every input. The lines are about the server unless they name a form, and those about a change say what it does when it's accepted. The numbers are those of the rules in NOTES.md.

The proofs start from each person's role and the daycare's clock. They take Stet's store and sign-in on trust, including that changes are saved one at a time, and that a refused one saves nothing.

### Reports
- A report has each entry that the child was signed in to that room for, and no other, in order of time (1). A room's nap gives way to a nap of the child's own that overlaps it, unless they have an exception to the room's.
- An exception always replaces the room's words (2). It has its own author, and its own end or none.
- A report has all of the care that's within the child's hours, and no other, as it was typed. Within a minute, care follows the room's entries.
- A room's nap is cut short when the child leaves that room, and their own nap is cut short when they're in no room.
- Recorded medicine and injuries are always in the report (9). Hours that would leave one out are refused.
- The totals agree with the report's lines (10), and each minute of sleep counts once.
- The report follows each correction to hours, an entry, an exception or care (4).
- A parent gets no lines and no message for a day on which the child has no hours.
- A tick is for just the report that the parent sent back (5). They see it as read only while it's still the same.
- A parent's first screen has just their own children, and each recent day on which they came. Each day agrees with its report, and is marked if that has medicine or an injury, and not otherwise.
- A report in the staff's list has the same mark until one of the child's parents has ticked it as it stands.

### Who sees and changes what
- Staff and a child's own parents can read that child's report, and nobody else can.
- What a parent who isn't staff is sent for their screens doesn't depend on the hours, exceptions, care or message that are saved for another child, or on anyone else's ticks (3). Nor does the answer when they tick or untick.
- Only staff write hours, entries, exceptions, care and messages.
- Only a director changes the daycare, its rooms, its children or their parents, and that touches nothing that staff have recorded. Only a director sets someone else's name.
- A parent ticks only for themselves and their own child (5).
- Adding or removing a child's parent changes no other child or parent, and editing a child changes nobody's parents. Inviting a parent adds at most one person, to just that child. Withdrawing an invitation removes just that person, from all of their children.

### Changes to a day
- An entry, an exception, care and corrected hours are saved as they were typed. A new entry or new care with no time gets the daycare's time.
- A change to one entry, one exception, one piece of care, a child's hours or their message leaves the rest of the day alone (8). Deleting an entry also removes all of its exceptions, and care never changes its kind.
- When the hours form combines two people's changes, it keeps each field that either changed, and changes no other (14).
- Signing in or out puts a child in just that room, or in none, from this minute on. Where they were before it doesn't change.
- Everyone left changes only the hours of the children who were sent, and only on that day (11). From its time on, which is now unless one is given, they're in just the chosen room, or in none. Where they were before it doesn't change. It's refused unless each is still signed in to the room, with the hours that were sent.
- Saving Everyone left twice in a row, for the same room and day, never signs out or moves a child twice (12).
- A child is never in two places at once, and never leaves before arriving (6), because every save checks the hours and refuses any that break this. Each visit that's saved lasts at least a minute.
- Care can only be added at, or moved to, a time when the child was signed in to some room. Two of a child's own naps can't overlap.
- Medicine is refused unless the page sends back each of the day's doses, with its present time and words.
- Nothing is recorded for a time that hasn't come yet (7). A change of time zone is refused if it would put the clock back behind a record.

## What's only tested

Everything else is at most tested. These are the parts that matter most:
- **The page** shows what it's sent, and sends what a person saw, typed and checked. Turning a screen keeps its forms in view (15), which is tested in Chromium and on no real phone.
- **The hours form** stops a save after someone else's change, matches the two people's visits, chooses whether to combine them or start again, and shows the result (14). The server saves all of that form's visits over the old ones.
- **A valid change is accepted.** A correction, a deletion, a sign-in or a sign-out from a screen that's out of date is refused, and so are medicine and injuries that have no words.
- **Care in the same minute** stays in the order that it was added, even after a correction.
- **A parent's first screen** covers the last 14 days, latest first.
- **The staff's list of reports** has every child who came, with the marked ones first.
- **A parent** is refused the staff's screens, is sent no other child's name and no entry beside the report, and learns nothing by signing in or resetting a password.
- **Accounts and roles** are managed only by a director. Inviting a parent links the person who was invited, and gives them no staff role (13).
- **The daycare's clock** follows its time zone, including on the days that the clocks change.
- **Data that was saved before there were care records** still opens, and its ticks still count.

Nothing checks whether the time that a reply takes could tell a parent about another child.

## Working on it

Start with src/report.stet, which assembles a report. share/care.stet says how care fits a child's hours, src/state.stet has the data and lists its rules, and src/access.stet says who may see what. The screens are in site/src/. NOTES.md has the program's rules, and AGENTS.md has the project's habits and the tests' helpers.

    stet prove --thorough
    stet test --thorough --scripts    # the scripts need Python 3.9
    stet accept                       # after changing a saved type

`stet run --watch` serves the page at http://127.0.0.1:8081, and follows your edits. A printed link still has the port 8080, so change that to 8081.

Most claims are beside the code that they're about. The rest are in src/privacy.stet, src/corrections.stet, src/double_saves.stet and `State.rules`, whose conditions are in src/state_rules.stet. src/records.stet and the sections called "What the claims mean" define the words that they use.

A few things are also checked as the program runs. A write isn't saved if it breaks one of `State.rules`. A request panics if it finds a child's day or an entry under the wrong id, and adding care checks that its new id is unused, so that it can't replace other care.

Most tests are *scenes*, which open the real page or call the real server as several people. They try screens that are out of date, two caregivers acting at once, lost replies, crashes, midnight and strangers. These go further:
- src/model.tests takes generated steps on the server and on a plain model of its rules. After each, it compares whether the step was accepted, and both children's reports, totals and ticks on two days.
- src/parents.tests generates what has happened to an address before it's invited, and src/hours_form.tests generates what two people change in one child's hours.
- src/turning.tests takes the forms through five sizes of screen, and src/changing_day.tests measures the day's arrows at eight widths.
- src/first_day.tests follows the example above, so change the two together.
- The scripts in test/ give the built server an old data folder, a child with a nap in every minute, and a room of 600 children.

### Stet's parts

The page uses the starter's look, extra/data_table, dialogs, menus, toasts, comboboxes, avatars and icons. It leaves out these, which might have fit:
- Tabs show one panel at a time, and a room's two halves are side by side except on a phone. That gets the look's segmented buttons.
- The kinds of care are radio buttons and not tabs, since they're a field of one form.
- Panes would let those halves be resized, which neither needs.
- MultiSelect removes a chip at a press of Backspace. A parent is added or removed one at a time, since that decides who can read a child's reports.
- The children in Everyone left are checkboxes, and not a table or a MultiSelect. They're one field of a form, with nothing to sort or search, and on a phone each check should be in view and take one tap.

## Putting it online

Stet's support for web pages is still experimental.

For a hosting service, run `stet release --verify --target x86_64-linux-gnu` and then `stet deploy docker`, which adds a Dockerfile and out/backup. Ship everything in out/, and give it these settings. `stet doc DEPLOY BACKUPS` has the rest.
- HOST=0.0.0.0 serves other machines, and PORT is 8080 by default. HOSTS lists the names that people call it by, separated by commas, such as notes.example.com or a router's nas.lan or nas.fritz.box. The server refuses any other, apart from an address or a local name such as localhost.
- STET_BEHIND_PROXY=https says that a proxy in front of it handles TLS. With no proxy, as on a local network, set it to `none`. Passwords and cookies then travel unencrypted.
- DATA is the folder that it saves in, which has to be on a disk that lasts. After the first start, set DATA_THERE=1, so that it won't start empty if that disk is missing. Back it up with `out/backup --from FOLDER --to NEW_FOLDER`, and never with cp. Take a backup before upgrading from a release that had no care records, since going back needs one.
- ADMIN_EMAIL and ADMIN_PASSWORD add a director. Use an address that's yours, since its mail can reset the password. If no director can sign in, a new address adds another. Any director can demote or disable the others.
- SMTP is the mail relay's HOST:PORT, and SMTP_LOGIN is user:password@HOST if it needs a login. MAIL_FROM is the sender's address, and SITE_URL is where a mail's links lead.
