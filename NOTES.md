# Notes

## Open questions
Each says what the app does for now.
- **Should new dates take an item out of its keeper's hands?** They can, since dates can be corrected until the trip is over. If Cy has Bo's stove and either enters dates that don't fit, or Bo moves his leaving day earlier, the form warns them, and the stove goes back on Bo's list. If Bo puts his leaving day off, it's out of Cy's hands until that day begins. Either could then drop out. Instead, such dates could be refused until the handover is called off.
- **Can a need be removed once the trip is over?** Only while one of its items is in a keeper's hands, which is how we read "even after the trip". Instead, it could be never, or always.

The owner has settled these:
- **Does gear count if its keeper arrives before its owner?** No. It comes with its owner, so it counts from the owner's first night.
- **Can a keeper arrive on the day that the owner leaves?** Yes, though they share no night. Both are told to agree on a time.
- **Can a keeper pass an item on to a second keeper?** No. The keeper takes it home. Either can call it off, and until the owner has left, someone else can then be asked.
- **Who is the organizer?** Whoever starts a trip. Nobody is in charge of the whole site.

## Rules that always hold
Who may see and do what:
- A visitor can only create an account, sign in or reset a password.
- Anyone who is signed in can start a trip, or join one by its invitation link.
- Only a trip's campers can see it. Its link shows just its name, place, dates and organizer, and only the organizer is shown that link.
- Only the organizer changes or deletes a trip, lists what it needs, or removes someone else.
- A trip's organizer is one of its campers, and its campers, needs and pledges go when it does.
- Only you enter your dates, or tick your lists.
- Nobody pledges gear in your name, and only you ask someone to keep it or take up their offer.
- Only you take back your pledge, unless the organizer removes you, its need or the trip.

Gear:
- Gear counts only on nights when its owner or an agreed keeper is there.
- Needs always round up to whole items.
- Nobody becomes a keeper without accepting. Offering to keep an item counts as accepting.
- An item has only one keeper at a time.
- Nobody keeps an item from an earlier day than they agreed to.
- Gear in a keeper's hands never leaves their list because someone dropped out or took back a pledge. It's in their hands when its handover is agreed and its owner's leaving day has begun anywhere, which is at 10:00 UTC on the day before.
- A pledge never turns into a different thing.
- Only the two people in a handover call it off, and nobody says no in someone else's name. It lapses only when their dates stop fitting, or the keeper is off the trip.
- A keeper is on the trip, is there on the day that the owner leaves, and stays longer.
- Every item is on one person's list to bring, and on one person's list to take home. When it moves to another's, it isn't ticked there.

## Other rules
- You're there from the night of the day that you arrive until the night before the day that you leave. Your dates have to be inside the trip's when you enter them.
- A camper's party can have up to 12 people, who all count toward needs. Nothing is needed on a night when nobody is there.
- Every listed need is essential, and no two on a trip have the same name, ignoring capitals, extra spaces and invisible characters. People may pledge more than is needed.
- Editing a need keeps its pledges, and removing it removes them. While it has any, its name can change only in capitals, extra spaces or invisible characters.
- Joining asks what you'll be called on that trip, which can't be another camper's name, compared as needs' names are. The trip's screens, their header and its invitation all use it, and it can't be changed. Whoever starts a trip goes by their account's name, as does anyone who joined without being asked.
- A new name, for a need or a person, is refused if it's empty without its spaces and invisible characters. Those are the ones that Unicode calls default ignorable.
- A name that's already saved stays, even if it would now be refused, and doesn't stop any other edit.
- An item has one open request or offer at a time. These show in the app, and aren't mailed. Once it's too late to accept one, every camper reads that, and that the item goes home with its owner.
- When an owner moves their leaving day earlier and the dates still fit, each offer or agreement for their gear becomes a request to the same person, even if it's too late to accept. The form warns of that. Any other change that fits leaves a handover alone.
- While an item is in a keeper's hands, even after the trip:
  - Neither of the two can drop out, and its owner can't take back the pledge. The refusal names the item and who has it.
  - Either can call the handover off, and is told to do so only if the owner has it back, or never left it.
  - The organizer can remove either of them or the need, or delete the trip. The question first names each such item and who has it, and has to be asked again if that has changed.
- Moving a trip leaves everyone's dates alone. Those whose dates no longer fit are asked to change them, and until they all have, neither the trip nor a need is called covered.
- Dropping out, or being removed, takes back your pledges and ends your handovers. Removing someone also replaces the invitation link.
- An organizer has to hand the job to another camper before dropping out.
- A day has passed once it's over in every time zone. A trip can't be given dates that have all passed.
- Once the day that you leave has passed, you can't pledge, and nobody can become your gear's keeper. A handover can still be called off, and then a pledge taken back, in case it never happened.
- Once a trip is over, nobody can join it, enter dates, or edit its needs, pledges or handovers. People can still tick their lists and drop out, and the organizer can still remove them, hand the job over, and edit or delete the trip. Coming off the trip then still takes back pledges and ends handovers. Gear in a keeper's hands is the exception, as above.
- Once something has been entered in a dialog's form, Escape or a click outside asks before discarding it. Cancel doesn't ask.
- A trip has up to 30 nights, 50 campers and 100 needs. A camper can pledge 100 items for each trip, and be on 100 trips.
