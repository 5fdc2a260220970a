# One Note, Every Child

A daycare's daily report. Caregivers sign children in and out, and write each meal, nap and activity once for the room, with an exception for any child whose day went differently. Parents read just what happened while their own child was there, and tick it as read. A director sets up the rooms, the children and the accounts. NOTES.md has the rules.

## Starting it

    ADMIN_EMAIL=you@example.com ADMIN_PASSWORD=choose-a-password stet run --watch

Open http://127.0.0.1:8081 and sign in as that director. The first screen lists what to set up. Everyone else gets an invitation by mail, which `stet run` prints instead of sending. That command and the tests need Node 22.15 or later.

    stet prove --thorough
    stet test --thorough --scripts
    stet accept    # after changing a saved type

To read the code, start with src/report.stet, which assembles a report. src/state.stet has the data and its rules, and src/access.stet says who may see what. The screens are in site/src/.

## What's proved

- **A report has one line for each entry that the child was signed in for, and no other,** in order of time. If the child has an exception, the line has its words and nothing of the room's note. No nap runs past the time that the child left. This is proved of `report.assemble`. That it's given the right day's rows is only tested.
- **Only staff and a child's own parents can open that child's hours and exceptions.** Changing them makes no difference to any report that another family asks for, or to any day's summary on their first screen. That the list of those summaries and the other routes give nothing away is only tested.
- **A tick saves exactly the report that the parent's page sent back,** and counts only while the report is still the same.
- **A child is never in two places at once.**
- **No mutation breaks these rules:** only a director changes the daycare, its rooms, its children or their parents; only staff write hours, entries, exceptions and messages; a parent ticks only for themselves and their own child; and no hours or entries are saved for a time that the daycare's clock hasn't reached. Working out that clock from the time zone is only tested, as is refusing an exception that ends in the future.

The proofs take Stet's store and sign-in on trust.

## What's only tested

Everything else, including all of the page and the managing of accounts. Scenes open the real page for several people, and read back its lists, counts and bars. They also try screens that are out of date, two caregivers acting at once, lost replies, crashes, midnight, and strangers who call the server directly.

Nothing can stop a caregiver from writing about one child in a room's entry. The form warns them if it has a child's first name.

## Stet's parts

The page uses the starter's look, extra/data_table, dialogs, menus, toasts, comboboxes, avatars and icons. It leaves out three that might have fit:
- Tabs show one panel at a time, and a room's two halves are side by side except on a phone. That gets the look's segmented buttons.
- Panes would let those halves be resized, which neither needs.
- MultiSelect removes a chip at a press of Backspace. A parent is added or removed one at a time, since that decides who can read a child's reports.

## Putting it online
Stet's pages are experimental.

For a hosting service, run `stet release --verify --target x86_64-linux-gnu` and then `stet deploy docker`, which adds a Dockerfile and out/backup. Ship everything in out/, and give it these settings. `stet doc DEPLOY BACKUPS` has the rest.
- HOST=0.0.0.0 serves other machines, and PORT is 8080 by default. HOSTS lists the names that people call it by, separated by commas, such as notes.example.com or a router's nas.lan or nas.fritz.box. The server refuses any other, apart from an address or a local name such as localhost.
- STET_BEHIND_PROXY=https says that a proxy in front of it handles TLS. With no proxy, as on a local network, set it to `none`. Passwords and cookies then travel unencrypted.
- DATA is the folder that it saves in, which has to be on a disk that lasts. After the first start, set DATA_THERE=1, so that it won't start empty if that disk is missing. Back it up with `out/backup --from FOLDER --to NEW_FOLDER`, and never with cp.
- ADMIN_EMAIL and ADMIN_PASSWORD add a director. Use an address that's yours, since its mail can reset the password. If no director can sign in, a new address adds another. Any director can demote or disable the others.
- SMTP is the mail relay's HOST:PORT, and SMTP_LOGIN is user:password@HOST if it needs a login. MAIL_FROM is the sender's address, and SITE_URL is where a mail's links lead.
