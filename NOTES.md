# Notes

## Open questions
The brief leaves these open. Each says what the app does for now.

**Please answer these before a release,** since the rules and their proofs allow each harm:
- **Should a handover be final once the owner has left?** It isn't, in case it never happened. So if Bo leaves his stove with Cy, goes home and then drops out or is removed, it vanishes from Cy's list while it's still at the camp. If Cy drops out, even after the trip, Bo's list says that he took it home himself. Instead, a keeper could confirm that they have the item, and nothing would then undo that.
- **Can the organizer rename a need that has pledges?** Yes, so that a typo can be mended. But renaming Stove to Kayak has Bo bringing a kayak that he never pledged, and Cy keeping it, and the chart counts it. Instead, the name could be fixed once someone else has pledged, or the owners could be asked again.
- **Does a yes survive a change of dates?** Yes, and so does a request or an offer, while the keeper is still there on the day that the owner leaves, and stays longer. So Cy can offer to keep the stove from Sunday, and Bo can then move his leaving day to Saturday and accept. Nobody tells Cy. Likewise a keeper who stays longer keeps it longer. Instead, a change to either's leaving day could call it off.
- **Should a trip have a time zone?** It has none, so a day ends at noon UTC on the next. Until then, a yes can come after the owner has driven off, and the chart counts the item. An owner can also get round the deadline by putting their leaving day off, and then back. A time zone, and fixing dates once they've passed, would narrow both.
- **Can two campers have the same name?** Yes, and only their dates tell them apart, so an owner could ask the wrong one, or the organizer remove them. Instead, a newcomer could be asked for a name that's free on that trip.

These are less pressing:
- **Does gear count if its keeper arrives before its owner?** No. It comes with its owner, so it counts from the owner's first night.
- **Can a keeper arrive on the day that the owner leaves?** Yes, though they share no night. Both are told to agree on a time.
- **Can a keeper pass an item on to a second keeper?** No. The keeper takes it home. Either can call it off, and until the owner has left, someone else can then be asked.
- **Who is the organizer?** Whoever starts a trip. Nobody is in charge of the whole site.

## Rules that always hold
Who may see and do what:
- A visitor can only create an account, sign in or reset a password.
- Anyone who is signed in can start a trip, or join one by its invitation link.
- Only a trip's campers can see it. Its link shows just its name, place, dates and organizer, and only the organizer is shown that link.
- Only the organizer changes or deletes a trip, lists what it needs, or removes someone else.
- A trip's organizer is one of its campers, and its campers, needs and pledges go when it does.
- Only you enter your dates, or tick your lists.
- Nobody pledges gear in your name, and only you ask someone to keep it or take up their offer.
- Only you take back your pledge, unless the organizer removes you, its need or the trip.

Gear:
- Gear counts only on nights when its owner or an agreed keeper is there.
- Needs always round up to whole items.
- Nobody becomes a keeper without accepting. Offering to keep an item counts as accepting.
- An item has only one keeper at a time.
- Only the two people in a handover call it off, and nobody says no in someone else's name. It lapses only when their dates stop fitting, or the keeper is off the trip.
- A keeper is on the trip, is there on the day that the owner leaves, and stays longer.
- Every item is on one person's list to bring, and on one person's list to take home. When it moves to another's, it isn't ticked there.

## Other rules
- You're there from the night of the day that you arrive until the night before the day that you leave. Your dates have to be inside the trip's when you enter them.
- A camper's party can have up to 12 people, who all count toward needs. Nothing is needed on a night when nobody is there.
- Every listed need is essential, and no two on a trip have the same name, ignoring capitals, extra spaces and invisible characters. People may pledge more than is needed.
- Editing a need keeps its pledges, and removing it removes them.
- An item has one open request or offer at a time. These show in the app, and aren't mailed. One that it's too late to accept still shows, until it's called off.
- Moving a trip leaves everyone's dates alone. Those whose dates no longer fit are asked to change them, and until they all have, neither the trip nor a need is called covered.
- Dropping out, or being removed, takes back your pledges and ends your handovers. Removing someone also replaces the invitation link.
- An organizer has to hand the job to another camper before dropping out.
- A day has passed once it's over in every time zone. A trip can't be given dates that have all passed.
- Once the day that you leave has passed, you can't pledge, and nobody can become your gear's keeper. A pledge or a handover can still be called off, in case it never happened.
- Once a trip is over, nobody can join it, enter dates, or edit its needs, pledges or handovers. People can still tick their lists and drop out, and the organizer can still remove them, hand the job over, and edit or delete the trip. Coming off the trip then still takes back pledges and ends handovers.
- Once something has been entered in a dialog's form, Escape or a click outside asks before discarding it. Cancel doesn't ask.
- A trip has up to 30 nights, 50 campers and 100 needs. A camper can pledge 100 items for each trip, and be on 100 trips.
