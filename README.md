# Who Brings the Stove

A shared camping list for a group whose members come and go on different days. The organizer starts a trip, lists what it needs and shares a link. Campers enter their dates, pledge gear, and can leave an item with someone who stays longer, who can pass it on in turn. One form leaves everything with one person, and one press accepts all that's waiting. A chart shows what's short on each night, and everyone gets a list to bring and a list to take home. NOTES.md has the rules.

    stet run --watch       # serves it at http://127.0.0.1:8081, and needs Node 22.15 or later
    stet test --scripts    # also needs Chromium and Python 3
    stet prove
    slow/longest_lines.sh  # times the longest lines of keepers on a full trip, in four to seven minutes

It starts with no settings and no data. Create an account with the code that `stet run` prints in place of a mail. A built server prints its mail if you set SMTP=log.

## Known limits
- A trip has no time zone, so a yes counts until noon UTC on the day after the giver leaves. That may be after they've driven off.
- A plan has each item's whole line. If all 5,000 items of a full trip go down lines of up to 29 keepers, it takes about half a second to fetch, and about as long to leave them all with one person or to accept them all.
- Look-alike letters, such as a Latin and a Cyrillic o, still make different names, for needs and for campers.
- A name that was saved before control characters were refused stays, and can still turn the text around it backwards.

## What's proved
An item's *line* is its owner and then its agreed keepers. Each *handover* is from a *giver* to the next keeper. It has *happened* once it's agreed and the giver's leaving day has begun, whether or not the item really changed hands.

No proof covers what a screen draws, or what its buttons send. That's only tested.

**Who changes what,** for every mutation (src/rules.stet):
- A line only grows at its end, when the new keeper accepts the last person's request, or the last person accepts their offer. Otherwise it's only cut short, so every handover in it was agreed by both of its people.
- Nobody keeps an item from an earlier day than they agreed to. What's proved is that no offer or agreement outlasts its giver's move to an earlier leaving day. It isn't proved that "Accept" or "Offer to keep it" is refused on a screen that still shows the old day.
- No drop-out, taking back or new dates ends a handover that has happened. It can still be called off, or end because the organizer removes something. If its giver moves their leaving day to one that hasn't begun, it no longer counts as having happened.
- Once a later handover has happened, only the item's owner can call off an earlier one.
- A giver has at most one keeper, request or offer for an item, and nobody else is lined up until that's off.
- Only a handover's two people, or the item's owner, can call it off, and nobody says no in someone else's name.
- Otherwise a handover ends only if one of the two enters dates that don't fit, its keeper is off the trip, the pledge goes, or an earlier handover ends or needs a new yes.
- Only you enter your dates, pledge your gear or tick your lists. An item loses its tick when it moves from one person's list to take home to another's.
- Only you or the organizer takes you off a trip. Only you take back your pledge, unless the organizer removes you, its need or the whole trip.
- Only the organizer changes a trip or its needs.
- A pledge stays with its need, whose name can then only change to one that reads the same.
- A new name for a camper, a need or a trip can be seen, and has none of the control characters that NOTES.md lists. Whoever joins a trip has a name that doesn't read the same as another camper's. Working out how a name reads, and so whether it can be seen, is only tested, and it's fooled by look-alike letters.

**That the saved rows agree,** after every mutation (src/validity.stet):
- A keeper is on the trip, is there on the day that their giver leaves, and stays longer. So is anyone who has been asked or has offered.
- An item's owner is on the trip, and its need is listed.
- A trip's organizer is one of its campers, and campers and needs belong to a trip that exists.

All of the rules above are also checked after every change, and a release won't start on older rows that don't agree. The rules say what's never saved, and not that what's allowed goes through.

**"Leave everything with…" and "Accept all"** (src/keeping.stet), besides all of the above:
- A call that's refused saves nothing.
- Neither changes anything on another trip, or anything on this one but the items that the page sent.
- If "Leave everything with…" goes through, each of those items has a request to the chosen person.
- If "Accept all" does, each has its new keeper, with the giver and the days that the page sent.

**That nobody undoes a handover unwarned** (src/warned.stet and src/pledges.stet), for these three calls:
- New dates end a handover, or make it a request, only if the warning that the page sent with them said so, by item and keeper. If it's the item's only handover and it ends, the warning needn't name its keeper.
- Removing a camper ends only handovers that the page sent, by item and keeper, and makes none a request.
- Taking back a pledge changes no other item, and goes through only while its keepers and its request or offer are as the page sent them.

That the page says in words what it sends is only tested.

**What the server sends,** when it doesn't refuse (src/plans.stet):
- A trip's plan goes only to its campers. It has the trip's saved details, and each of its campers, needs and items once, with their saved dates, parties, rates, keepers and requests, and each camper's name on that trip. An item's name, description and ticks are only tested.
- The first screen lists only trips that you're on, with their saved details.

**What outsiders learn** (src/privacy.stet):
- If someone who isn't on a trip asks for its plan, link or invitation, the reply or refusal depends only on the name, place, dates and organizer that their link shows. Without a link that works, it's the same as if there were no such trip. This doesn't cover other queries, mutations or timing.
- The query for a trip's link answers only its organizer.
- Accepting an invitation takes the trip's current link (src/invitations.stet). No rule would stop a new mutation from letting someone join without one.

**The clock** (src/calendar.stet): a day begins at 10:00 UTC on the day before, and has passed at noon UTC on the day after.

**The chart and the lists,** for any plan (share/):
- The chart has a column for each of the trip's nights, a row for each need, and a square for each pair.
- A night's people are the parties of the campers who are there, and a square needs the fewest whole items that serve them.
- A square counts just the items that are pledged for its need and are at the camp: on their owner's nights, and then with each keeper in turn, as long as each is there to take over. After that it counts them as gone home.
- An item is with one person at most on any night, and that's whoever's turn it is in its line.
- A square is covered just when something is needed and there's enough. It's marked as gone home just when it's short and some has left.
- The warnings above the chart are taken from each need's first square that's marked as gone home, earliest first.
- A night counts as short once, however many of its squares are short.
- A trip or a need is called covered just when none of its nights is short and everyone's dates are inside the trip's. There's then enough on every night that anyone is down for.
- An item is on its owner's list to bring, and on nobody else's. It's on just one list to take home: that of the last keeper that it gets to, or else its owner's. Each earlier person in its line has it to hand over. Whoever has it on its last night takes it home the next day.

The proofs are about calls that return, and take the store's word for how its tables work.

## What's only checked at run time
- Only you set your account's name, and a new one can be seen and has none of those control characters.

## What's only tested
- That what's allowed really works and saves what was asked for, and what's refused once a date has passed. src/against_model.tests compares the server with a plain model, while four people take generated steps and the days go by. The function that says who may ask, offer, accept or call off is proved exact, but what changes once a trip is over is only tested.
- That an earlier leaving day asks the same keeper again, and that other dates that fit ask nobody.
- When "Leave everything with…" and "Accept all" appear, which items they cover, that they fit on a phone and aren't printed, and the order of call-off buttons.
- That the dates form warns of just what new dates will do, and says when it's too late for a yes. That a save is stopped just when its warning has changed, and that questions name the keepers whom they let down. src/stalls.tests tries these on generated lines that change behind a stalled screen.
- That once an item has reached a second keeper, questions and refusals point to its owner's first handover.
- That items saved by an earlier release keep their keeper, request or offer, and their ticks.
- That refusals and questions name the gear that's in a keeper's hands, and that a question which left some out is asked again.
- That your dates are inside the trip's when you enter them, that removing someone replaces the link, that no two needs have the same name, and the limits.
- All that the screens draw from a plan, and the figures on the first screen. The chart is also compared with a camp that's acted out day by day.
- That no other route gives a trip away to an outsider, and that a visitor can only create an account, sign in or reset a password. Trips and dates are private rows, and the compiler limits which functions can open one.
- Stale screens, races, lost replies, crashes, a trip that's filled to every limit, and the longest line that 30 nights allow.

## Reading the code
- share/ has the plain logic, from stay.stet up to chart.stet and packing_list.stet.
- src/ is the server. Start with state.stet, rules.stet, validity.stet, access.stet and moves.stet. as_saved.stet, in_bulk.stet, new_dates.stet, taking_off.stet and warned.stet are only for proofs. The scenes in its .tests files drive the page too.
- site/src/ is the page, which starts in app.stet.

The page uses Stet's look, data table, dialogs, menus, toasts, tooltips, avatars and icons. It leaves out widgets/tabs, since each of a trip's screens has an address and so is a link, and widgets/combobox, since a giver chooses a keeper by comparing a few people's dates, and not by typing a name.

## Putting it online
Stet's pages are experimental.

For a hosting service, run `stet release --verify --target x86_64-linux-gnu` and then `stet deploy docker`, which adds a Dockerfile and out/backup. Ship everything in out/, and give it these settings. `stet doc DEPLOY BACKUPS` has the rest.
- HOST=0.0.0.0 serves other machines, and PORT is 8080 by default. HOSTS lists the names that people call it by, separated by commas, such as notes.example.com or a router's nas.lan or nas.fritz.box. The server refuses any other, apart from an address or a local name such as localhost.
- STET_BEHIND_PROXY=https says that a proxy in front of it handles TLS. With no proxy, as on a local network, set it to `none`. Passwords and cookies then travel unencrypted.
- DATA is the folder that it saves in, which has to be on a disk that lasts. After the first start, set DATA_THERE=1, so that it won't start empty if that disk is missing. Back it up with `out/backup --from FOLDER --to NEW_FOLDER`, and never with cp.
- SMTP is the mail relay's HOST:PORT, and SMTP_LOGIN is user:password@HOST if it needs a login. MAIL_FROM is the sender's address, and SITE_URL is where a mail's links lead.
