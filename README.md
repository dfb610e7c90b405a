# Who Brings the Stove

A shared camping list for a group whose members come and go on different days. The organizer starts a trip, lists what it needs and shares a link. Campers enter their dates, pledge gear, and can leave an item with someone who stays longer. A chart shows what's short on each night, and everyone gets a list to bring and a list to take home. NOTES.md has the rules.

    stet run --watch       # serves it at http://127.0.0.1:8081, and needs Node 22.15 or later
    stet test --scripts    # also needs Chromium and Python 3
    stet prove

It starts with no settings and no data. Create an account with the code that `stet run` prints in place of a mail. A built server prints its mail if you set SMTP=log.

## What's proved
For every mutation, in src/rules.stet:
- Nobody becomes a keeper unless they accepted the owner's request, or the owner accepted their offer.
- An item names at most one keeper, and while it has one, nobody else is asked, offers or takes over.
- Only you enter your dates or pledge your gear, and only you or the organizer removes them.
- Only the organizer changes a trip or its needs.

For the functions in share/ that the screens use:
- An item counts only on nights when its owner or an agreed keeper is there, and never before its owner arrives. It does count on all of the owner's nights, and then on those of a keeper who takes over.
- A night's people are the parties of the campers who are there, and a need rounds up to the fewest whole items that serve them.
- An item is on its owner's list to bring, and then on either their list to take home or their list to hand over. It never counts once the person who takes it home has left.

## What's only tested
- Putting those functions together into the chart, which is compared with a camp that's acted out day by day. So is all that the screens show.
- That what's allowed really works, who may call off a handover or tick a list, and what's refused once a date has passed.
- That a keeper's dates fit the owner's. The server also checks that after every change.
- That outsiders see nothing of a trip beyond what its link shows. Trips and dates are private rows, and the compiler limits which functions can open one.
- Stale screens, races, lost replies, crashes, and a trip that's filled to every limit.

## Reading the code
- share/ has the plain logic, from stay.stet up to chart.stet and packing_list.stet.
- src/ is the server. Start with state.stet, rules.stet, access.stet and moves.stet. The scenes in its .tests files drive the page too.
- site/src/ is the page, which starts in app.stet.

The page uses Stet's look, data table, dialogs, menus, toasts, tooltips, avatars and icons. It leaves out widgets/tabs, since each of a trip's screens has an address and so is a link, and widgets/combobox, since an owner chooses a keeper by comparing a few people's dates, and not by typing a name.

## Putting it online
Stet's pages are experimental.

For a hosting service, run `stet release --verify --target x86_64-linux-gnu` and then `stet deploy docker`, which adds a Dockerfile and out/backup. Ship everything in out/, and give it these settings. `stet doc DEPLOY BACKUPS` has the rest.
- HOST=0.0.0.0 serves other machines, and PORT is 8080 by default. HOSTS lists the names that people call it by, separated by commas, such as notes.example.com or a router's nas.lan or nas.fritz.box. The server refuses any other, apart from an address or a local name such as localhost.
- STET_BEHIND_PROXY=https says that a proxy in front of it handles TLS. With no proxy, as on a local network, set it to `none`. Passwords and cookies then travel unencrypted.
- DATA is the folder that it saves in, which has to be on a disk that lasts. After the first start, set DATA_THERE=1, so that it won't start empty if that disk is missing. Back it up with `out/backup --from FOLDER --to NEW_FOLDER`, and never with cp.
- SMTP is the mail relay's HOST:PORT, and SMTP_LOGIN is user:password@HOST if it needs a login. MAIL_FROM is the sender's address, and SITE_URL is where a mail's links lead.
