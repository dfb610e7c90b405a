# Notes

## Open questions
Each says what the app does for now.
- **Should "Drop out?" and the question before removing a need name the handovers that they end?** They don't. The first says that later handovers are off, and the second counts the items, and neither is asked again if a handover that hasn't happened is agreed meanwhile.

The owner has settled these:
- **What does "Leave everything with…" do with an item that already has an open request or offer?** It leaves that one out, and the form says so. Such items still count toward the two that bring the button, so the form may have nothing to send.
- **Does gear count if its keeper arrives before its owner?** No. It comes with its owner, so it counts from the owner's first night.
- **Can a keeper arrive on the day that the owner leaves?** Yes, though they share no night. Both are told to agree on a time.
- **Can a keeper pass an item on to a second keeper?** Yes, and the owner needn't approve.
- **Should new dates take an item out of its keeper's hands?** No. Dates that would end a handover that has happened are refused until it's called off.
- **Does a handover stay happened if its giver puts their leaving day off?** No. It goes by their dates as they now stand.
- **Can an owner call off an open request or offer between two other people?** Yes.
- **Can a need be removed once the trip is over?** Only while one of its items is in a keeper's hands.
- **Who is the organizer?** Whoever starts a trip. Nobody is in charge of the whole site.

## Rules that always hold
An item's *line* is its owner and then its agreed keepers, in order. Each *handover* is between a *giver* and the next keeper. One has *happened* when it's agreed and its giver's leaving day has begun anywhere, which is at 10:00 UTC on the day before. The item is *in the hands* of the latest keeper whose handover has happened.

Who may see and do what:
- A visitor can only create an account, sign in or reset a password.
- Anyone who is signed in can start a trip, or join one by its invitation link.
- Only a trip's campers can see it. Its link shows just its name, place, dates and organizer, and only the organizer is shown that link.
- Only the organizer changes or deletes a trip, lists what it needs, or removes someone else.
- A trip's organizer is one of its campers, and its campers, needs and pledges go when it does.
- Only you enter your dates, or tick your lists.
- Nobody pledges gear in your name. Only the last person in an item's line asks someone to keep it, or takes up their offer.
- Only you take back your pledge, unless the organizer removes you, its need or the trip.

Names:
- No new name, for a person, a need or a trip, is blank, or has one of U+202A to U+202E or U+2066 to U+2069, or a control character that isn't white space. It's refused with the reason.

Gear:
- Gear counts only on nights when its owner or an agreed keeper is there. It counts with a keeper only if every handover from its owner to them was agreed by both of its people.
- Needs always round up to whole items.
- Nobody becomes a keeper without accepting. Offering to keep an item counts as accepting.
- An item has only one keeper at a time, and is with one person at most on any night.
- Nobody keeps an item from an earlier day than they agreed to.
- No drop-out, taking back or new dates ever ends a handover that has happened, so none takes gear in a keeper's hands off their lists.
- New dates, removing a camper and taking back a pledge never end a handover, or make it a request, unless whoever does it was warned of that first.
- A pledge never turns into a different thing.
- Only a handover's two people or the item's owner call it off, and nobody says no in someone else's name. It lapses only when their dates stop fitting, its keeper is off the trip, or an earlier handover ends or becomes a request.
- A keeper is on the trip, is there on the day that their giver leaves, and stays longer.
- Every item is on one person's list to bring, and on exactly one list to take home, which is the last person's in its line. When it moves to another's, it isn't ticked there.
- A press of "Leave everything with…" or "Accept all" that's refused saves nothing, and neither changes anything on another trip.

## Other rules
- You're there from the night of the day that you arrive until the night before the day that you leave. Your dates have to be inside the trip's when you enter them.
- A camper's party can have up to 12 people, who all count toward needs. Nothing is needed on a night when nobody is there.
- Every listed need is essential, and no two on a trip have the same name, ignoring capitals, extra spaces and invisible characters. People may pledge more than is needed.
- Editing a need keeps its pledges, and removing it removes them. While it has any, its name can change only in capitals, extra spaces or invisible characters.
- Joining asks what you'll be called on that trip, which can't be another camper's name, compared as needs' names are. The trip's screens, their header and its invitation all use it, and it can't be changed. Whoever starts a trip goes by their account's name, as does anyone who joined without being asked.
- A name is blank if it's empty without its spaces and invisible characters. U+2800, the blank Braille cell, counts as a space, and the invisible ones are those that Unicode calls default ignorable.
- A name that's already saved stays, even if it would now be refused, and doesn't stop any other edit.
- An item counts on its owner's nights, and then with each keeper, from the day that their giver leaves until their own last night. A square names whoever has it that night, or took it home. Every camper can read its whole line, with the days.
- Everyone in a line but the last has the item under "Hand over before you go", naming the next. Each keeper reads whom to get it from and by when, and the last reads to give it back to its owner. Any pair who share no night are told to agree on a time.
- An item has one open request or offer at a time, which its owner can call off too. These show in the app, and aren't mailed. Once it's too late to accept one, every camper reads that, and that the item goes home with the giver.
- "Leave everything with…" is by a list to take home that has two or more items, if somebody could take over and it isn't too late to ask. Its form names the items and the day, and sends one person an ordinary request for each, including any that they've said no to before.
- "Accept all" is there when two or more requests or offers are waiting for your answer, and says yes to them with no further question.
- Those two buttons act only on the items that were shown, and aren't printed. If one of those items has gone, its next handover's people or days have changed, or it's too late for it, the whole press is refused. So is the first press after someone else has changed which items are shown.
- An owner's call-off buttons are in the order of the line. Anyone else's begin with the open request or offer.
- When a giver moves their leaving day earlier and the dates still fit, each offer or agreement to take an item from them becomes a request to the same person, even if it's too late to accept. The form warns of that. If the new leaving day has passed, it says instead that it's too late to accept, that the item will count as gone home with the giver, and to leave the dates as they are if the keeper has it. Any other change that fits leaves the line alone.
- When a handover ends or becomes a request, all later ones lapse, and earlier ones stay. The dates form and the question before calling off first name the later keepers, and anyone who has been asked or has offered.
- If the dates form's warning is no longer right when a save arrives, nothing is saved. The form keeps its entries and shows the right warning. A change that leaves the warning the same doesn't stop a save, even if an item's only handover is now to someone else.
- The questions before removing a camper and taking back a pledge name each handover that would end, by item and keeper, including anyone who has been asked or has offered. Past ten items, the first counts the rest. If those handovers change, as when a request is accepted, nothing is saved until the question is asked again.
- While an item is in a keeper's hands, even after the trip:
  - Its owner and each keeper that it has reached can't drop out, and the owner can't take back the pledge. New dates are refused if they would lapse a handover that has happened, or make it a request. Each refusal names the item and who has it, and so do "Drop out?", "Take back your pledge?" and the dates form beforehand.
  - A handover that has happened can be called off, but only by the owner if a later one has happened too. The question says who has the item, and to go ahead only if that handover's giver has it back, or never left it.
  - Once it has reached a second keeper, the question before calling off any handover but the first adds that, if the owner has it back, the owner should call off the first instead. So do "Drop out?" and its refusal, for anyone whom it stops.
  - The organizer can remove its owner, a keeper that it has reached or the need, or delete the trip. The question first names each such item and who has it, and has to be asked again if that has changed.
- Moving a trip leaves everyone's dates alone. Those whose dates no longer fit are asked to change them, and until they all have, neither the trip nor a need is called covered.
- Dropping out, or being removed, takes back your pledges and ends your handovers, so what you were to keep goes home with your giver. Removing someone also replaces the invitation link.
- An organizer has to hand the job to another camper before dropping out.
- A day has passed once it's over in every time zone. A trip can't be given dates that have all passed.
- Once the day that you leave has passed, you can't pledge, and nobody can agree to take an item over from you. A handover can still be called off, and then a pledge taken back, in case the item never changed hands.
- Once a trip is over, nobody can join it, enter dates, or edit its needs, pledges or handovers. People can still tick their lists and drop out, and the organizer can still remove them, hand the job over, and edit or delete the trip. Coming off the trip then still takes back pledges and ends handovers. A handover that has happened is the exception, as above.
- Once something has been entered in a dialog's form, Escape or a click outside asks before discarding it. Cancel doesn't ask.
- A trip has up to 30 nights, 50 campers and 100 needs. A camper can pledge 100 items for each trip, and be on 100 trips.
