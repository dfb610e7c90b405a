# Notes
There are no open questions about the spec.

An item's *line* is its owner and then its agreed keepers, in order. Each *handover* is between a *giver* and the next keeper. One has *happened* when it's agreed and its giver's leaving day, as it now stands, has begun anywhere, which is at 10:00 UTC on the day before. The item is *in the hands* of the latest keeper whose handover has happened. A day has *passed* once it's over everywhere, which is at noon UTC on the day after.

## Rules that always hold
Who may see and do what:
- A visitor can only create an account, sign in or reset a password.
- Anyone who is signed in can start a trip, and is then its organizer, or can join one by its invitation link. Nobody is in charge of the whole site.
- Only a trip's campers can see it. Its link shows just its name, place, dates and organizer, and only the organizer is shown that link.
- Only the organizer changes or deletes a trip, lists what it needs, or removes someone else.
- A trip's organizer is one of its campers, so they have to hand the job to another before dropping out. Its campers, needs and pledges go when it does.
- Only you enter your dates, pledge your gear or tick your lists.
- Only you take back your pledge, unless the organizer removes you, its need or the trip.

Names:
- No new name, for a person, a need or a trip, is blank, or has one of U+202A to U+202E or U+2066 to U+2069, or a control character that isn't white space. It's refused with the reason.
- A pledge never turns into a different thing. So while a need has any, its name can change only to one that reads the same.

Gear:
- Needs always round up to whole items.
- An item counts on its owner's nights, and then with each keeper, from the day that their giver leaves until their own last night. So it never counts before its owner arrives, and is with one person at most on any night.
- Every item is on one person's list to bring, and on exactly one list to take home, which is the last person's in its line. When it moves to another's, it isn't ticked there.

Handovers:
- Nobody becomes a keeper without accepting, and offering counts as accepting. Every handover in a line was agreed by both of its people.
- Only the last person in an item's line asks someone to keep it, or takes up their offer. The owner needn't approve.
- A giver has only one keeper, request or offer for an item at a time.
- A keeper is on the trip, is there on the day that their giver leaves, even if they only arrive that day, and stays longer.
- Nobody keeps an item from an earlier day than they agreed to.
- Only its two people or the item's owner call off a handover, a request or an offer, and nobody says no in someone else's name. Once a later handover has happened, only the owner calls off an earlier one.
- A handover lapses only when its people's dates stop fitting, its keeper is off the trip, or an earlier one ends or becomes a request. All the later ones then lapse, and the earlier ones stay.
- No drop-out, taking back or new dates ever ends a handover that has happened, or makes it a request, even after the trip. They're refused until it's called off.
- New dates, removing a camper and taking back a pledge never end a handover, or make it a request, unless whoever does it was warned of that first.
- A press of "Leave everything with…" or "Accept all" that's refused saves nothing, and neither changes anything on another trip.

## Other rules
Trips, campers and needs:
- A trip has up to 30 nights, 50 campers and 100 needs. A camper can pledge 100 items for each trip, and be on 100 trips.
- A trip can't be given dates that have all passed. Moving it leaves everyone's dates alone. Those whose dates no longer fit are asked to change them, and until they all have, neither the trip nor a need is called covered.
- You're there from the night of the day that you arrive until the night before the day that you leave. Your dates have to be inside the trip's when you enter them.
- A camper's party can have up to 12 people, who all count toward needs. Nothing is needed on a night when nobody is there.
- Every listed need is essential, and people may pledge more than is needed. Editing a need keeps its pledges, and removing it removes them.
- Dropping out, or being removed, takes back your pledges and ends your handovers, so what you were to keep goes home with your giver. Removing someone also replaces the invitation link.

Names:
- Names are compared as they read, ignoring capitals, extra spaces and invisible characters, and one is blank if nothing else is left. U+2800, the blank Braille cell, counts as a space, and the invisible characters are those that Unicode calls default ignorable.
- No need is given the name of another on its trip, and no newcomer takes another camper's. An older name that would now be refused doesn't stop any other edit.
- Joining asks what you'll be called on that trip. Its screens, their header and its invitation all use that name, and it can't be changed. Whoever starts a trip goes by their account's name, as does anyone who joined without being asked.

What people read about an item:
- A square names whoever has the item that night, or took it home. Every camper can read its whole line, with the days.
- Everyone in a line but the last has the item under "Hand over before you go", naming the next. Each keeper reads whom to get it from and by when, and the last reads to give it back to its owner. Any pair who share no night are told to agree on a time.
- Requests and offers show in the app, and aren't mailed.
- An owner's call-off buttons are in the order of the line. Anyone else's begin with the open request or offer.

Many items at once:
- "Leave everything with…" is by a list to take home that has two or more items, if somebody could take over and it isn't too late to ask. Its form names the items and the day, and sends one person an ordinary request for each, including any that they've said no to before. It leaves out any item that has an open request or offer, and says so. Those count toward the two, so the form may have nothing to send.
- "Accept all" is there when two or more requests or offers are waiting for your answer, and says yes to them with no further question.
- Both act only on the items that were shown, and neither is printed. If one of those items has gone, its next handover's people or days have changed, or it's too late for it, the whole press is refused. So is the first press after someone else has changed which items are shown, unless that change is what brought the button, as when a second request arrives.

Warnings and questions:
- When a giver moves their leaving day earlier and the dates still fit, each offer or agreement to take an item from them becomes a request to the same person, even if it's too late to accept. The dates form warns of that. If the new leaving day has passed, it says instead that it's too late to accept, that the item will count as gone home with the giver, and to leave the dates as they are if the keeper has it.
- The dates form, and the questions before calling off a handover, removing a camper and taking back a pledge, name the keepers whose handovers would go, including anyone who has been asked or has offered. The dates form names just the item if its only handover would lapse. A removal's question counts the items past the tenth.
- If the dates form's warning is no longer right when a save arrives, nothing is saved, and the form keeps its entries and shows the right warning. A change that leaves the warning the same doesn't stop a save, even if an item's only handover is now to someone else.
- If the handovers that a removal or a taking back would end have changed, as when a request is accepted, nothing is saved until the question is asked again.
- "Drop out?" says only that later handovers are off, and the question before removing a need counts its items. Neither names the handovers that it ends, or is asked again if one that hasn't happened is agreed meanwhile.
- Once something has been entered in a dialog's form, Escape or a click outside asks before discarding it. Cancel doesn't ask.

While an item is in a keeper's hands, even after the trip:
- The refusal of a drop-out, a taking back or new dates names the item and who has it, and so do "Drop out?", "Take back your pledge?" and the dates form beforehand. A drop-out is refused for its owner, and for each keeper that it has reached.
- The question before calling off a handover that has happened says who has the item, and to go ahead only if that handover's giver has it back, or never left it.
- Once it has reached a second keeper, the question before calling off any handover but the first adds that, if the owner has it back, the owner should call off the first instead. So do "Drop out?" and its refusal, for anyone whom it stops.
- The organizer can remove its owner, a keeper that it has reached or its need, or delete the trip. The question first names each such item and who has it, and has to be asked again if that has changed.

As the days pass:
- Once your leaving day has passed, you can't pledge, and nobody can agree to take an item over from you. Every camper then reads that it's too late to accept the open request or offer, and that the item goes home with you. A handover can still be called off, and then a pledge taken back, in case the item never changed hands.
- Once a trip is over, nobody can join it, enter dates, or edit its needs, pledges or handovers. The exceptions are calling off a handover that has happened, and removing a need that has an item in a keeper's hands. People can still tick their lists and drop out, and the organizer can still remove them, hand the job over, and edit or delete the trip.
