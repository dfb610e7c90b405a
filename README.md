# Who Brings the Stove

This is a shared packing list for a group that camps together, but whose members come and go on different days. It finds the nights when something essential, such as the only stove, has gone home with its owner.

The organizer starts a trip, lists what it needs and shares a link. Each camper enters their dates and pledges gear. They can leave an item with a *keeper*, who stays longer and can pass it on in turn. A chart shows what's short on each night, and everyone gets a list to bring and a list to take home. NOTES.md has the rules in full.

## Running it
You need Stet, and Node 22.15 or later. The app starts with no settings and no data, so run this in the project's folder, and open http://127.0.0.1:8081.

    stet run --watch

It prints its mail in the terminal instead of sending it. A built server does that too if you set SMTP=log.

### An example
Bo brings the stove, but leaves two days before Ann does.

1. Press **Create an account**, enter `ann@example.com`, the name `Ann` and a password such as `a-long-password`, and press **Join**. Enter the code that's printed in the terminal, and press **Join** again.
2. Press **Start a trip**. Call it `Lake weekend`, make its first day July 2, 2032 and its last July 6, 2032, and press **Start planning**.
3. Under **Gear**, press **Add a need**, name it `Stove`, and press **Add to the list**. Under **Campers**, press **Copy link**.
4. Open that link in a private window, and create an account for `Bo`, as `bo@example.com`. Change **I leave** to July 4, 2032, and press **Join the trip**.
5. Still as Bo, go to **Gear**, press **Pledge** and then **I'll bring it**. **Nights** now says "Stove: none on Sun Jul 4", and "1 goes home with Bo".
6. Press that warning, and then **Find a keeper**. Choose **Ann, until Tue Jul 6**, and press **Ask them**. The stove is still short, since Ann hasn't said yes.
7. In Ann's window, go to **My list** and press **Accept**. Bo's Stove is now on her list to take home, and **Nights** says "Every night is covered".

## Known limits
- Anyone with the link can join, read the notes and everyone's dates, and drop out without a trace.
- A trip has no time zone, so someone can agree to keep an item until noon UTC on the day after its giver leaves. That may be after they've driven off.
- A moved trip loses its handovers as people change their dates. If it's put off at the last minute, those that count as having happened must be called off first.
- A last keeper can leave earlier with no warning.
- Items are renumbered when an earlier one is taken back.
- A long trip's chart is cut off at the side when it's printed.
- The refusal of dates outside a trip gives no year.
- Look-alike letters, such as a Latin and a Cyrillic o, make different names, for needs and for campers.
- A name that was saved before control characters were refused stays, and can still turn the text around it backwards.
- If all 5,000 items of a full trip are passed through up to 29 keepers each, the trip takes about half a second to fetch. It takes about as long to leave them all with one person, or to accept them all.

## What's proved, and what's only tested
These commands check the app. `stet prove --list-claims` prints each claim in its exact words.

    stet prove             # proves the claims
    stet test --scripts    # runs the tests, and also needs Chromium and Python 3
    slow/longest_lines.sh  # times a full trip with the most keepers, in three to seven minutes

A *handover* passes an item from a *giver* to its next keeper. It counts as having *happened* once it's agreed and the giver's leaving day, as it now stands, has begun, whether or not the item really changed hands.

### Proved
**The chart and the lists are right for the trip that they're given.** Needs round up to whole items. An item counts only while its owner or an agreed keeper has it at the camp, and it's with one person at a time. Nothing is called covered while one of its nights is short. Each item is on one list to bring and one to take home. The server gives them the trip's dates, campers, needs, items and keepers just as they were saved.

**Nobody becomes a keeper unless both people agree.** A keeper is there on the day that their giver leaves, and stays longer. A giver lines up one person at a time, and no yes outlasts the giver's move to an earlier leaving day. Only its two people or the item's owner can call a handover off, and no drop-out, taking back or new dates ends one that has happened. The code that says who may ask, offer, accept or call off, and until when, is proved exact. That each call and button goes by it is only tested.

**People change only what's theirs.** Only you enter your dates, pledge your gear or tick your lists, and only the organizer changes a trip or its needs, or removes someone else. Only you take back your pledge, unless the organizer removes you, its need or the trip. An item loses its tick when it moves to another list to take home. A pledge never turns into a different thing. A new name for a camper, a need or a trip can be seen and has no hidden control character, and a newcomer's doesn't read the same as another camper's.

**A decision does no more than the page sent with it.** New dates, removing a camper and taking back a pledge undo only the handovers that the page said it had warned of. "Leave everything with…" and "Accept all" change all of the items that the page sent and no others, or else save nothing.

**Outsiders can't read a trip.** Someone who isn't on it, and asks for its plan, link or invitation, learns at most the name, place, dates and organizer that their link shows. Only the organizer is given the link, and accepting an invitation takes the current one. The first screen lists only your own trips. These proofs don't cover other calls, or timing.

The proofs are about calls that return, and take the store's word for how its tables work. They mostly say what never happens, and not that what's allowed goes through. The rules about saved data are also checked on every change, and a release won't start on older rows that disagree with one another.

### Checked on every call, but not proved
Only you set your account's name, and a new one can be seen and has no hidden control character.

### Only tested
No proof covers what a screen draws or what its buttons send. So it's only tested that a warning's words match what's sent with it, that questions and refusals name the right people and gear, and that a stale screen is stopped. Scenes drive the real page against the real server for those, and for races, lost replies and crashes. One of them follows the example above.

That what's allowed really works is tested against a plain model, while four people take generated steps and the days go by. That also covers when a trip is over, what else is refused then, and that an earlier leaving day asks the same keeper again.

Other tests cover how a name reads, that no two needs share one, that your dates are inside the trip's, and that removing someone replaces the link. They also cover an item's name, description and ticks as they're sent, the first screen's figures, the limits, and items that an earlier release saved. That no other call gives a trip away, and that a visitor can only create an account, sign in or reset a password, is tested too.

## Reading the code
- share/ has the plain logic, from stay.stet up to chart.stet and packing_list.stet. undoing.stet works out what a decision would undo.
- src/ is the server. Start with state.stet, rules.stet and its folder, validity.stet, access.stet and moves.stet. The files as_saved.stet, in_bulk.stet, new_dates.stet, taking_off.stet, warned.stet and rules/for_proofs.stet are only for proofs.
- site/src/ is the page, which starts in app.stet. warnings.stet has what it says before a decision.
- The scenes are in the .tests files in src/, by subject. They begin with a group from group.tests, and read the page with screens.tests.

The page uses Stet's look, data table, dialogs, menus, toasts, tooltips, avatars and icons. It leaves out widgets/tabs, since each of a trip's screens has an address and so is a link, and widgets/combobox, since a giver chooses a keeper by comparing a few people's dates, and not by typing a name.

## Putting it online
Stet's pages are experimental.

For a hosting service, run `stet release --verify --target x86_64-linux-gnu` and then `stet deploy docker`, which adds a Dockerfile and out/backup. Ship everything in out/, and give it these settings. `stet doc DEPLOY BACKUPS` has the rest.
- HOST=0.0.0.0 serves other machines, and PORT is 8080 by default. HOSTS lists the names that people call it by, separated by commas, such as notes.example.com or a router's nas.lan or nas.fritz.box. The server refuses any other, apart from an address or a local name such as localhost.
- STET_BEHIND_PROXY=https says that a proxy in front of it handles TLS. With no proxy, as on a local network, set it to `none`. Passwords and cookies then travel unencrypted.
- DATA is the folder that it saves in, which has to be on a disk that lasts. After the first start, set DATA_THERE=1, so that it won't start empty if that disk is missing. Back it up with `out/backup --from FOLDER --to NEW_FOLDER`, and never with cp.
- SMTP is the mail relay's HOST:PORT, and SMTP_LOGIN is user:password@HOST if it needs a login. MAIL_FROM is the sender's address, and SITE_URL is where a mail's links lead.
