# Notes

## Open questions
The brief leaves these open. Each says what the app does for now.

- **Does gear count if its keeper arrives before its owner?** No. It comes with its owner, so it counts from the owner's first night.
- **Can a keeper arrive on the day that the owner leaves?** Yes, though they share no night. Both are told to agree on a time.
- **Can a keeper pass an item on to a second keeper?** No. The keeper takes it home. Until the owner has left, either can call it off, and someone else can be asked.
- **Does an agreement survive a change of dates?** Yes, while the keeper is still there on the day that the owner leaves, and stays longer. Otherwise it's off, and has to be agreed afresh.
- **Who is the organizer?** Whoever starts a trip. Nobody is in charge of the whole site.

## Rules that always hold
Who may see and do what:
- A visitor can only create an account, sign in or reset a password.
- Anyone who is signed in can start a trip, or join one by its invitation link.
- Only a trip's campers can see it. Its link shows just its name, place, dates and organizer, and only the organizer is shown that link.
- Only the organizer changes or deletes a trip, lists what it needs, or removes someone else.
- Only you enter your dates.
- Nobody pledges gear in your name, and only you ask someone to keep it or take up their offer.

Gear:
- Gear counts only on nights when its owner or an agreed keeper is there.
- Needs always round up to whole items.
- Nobody becomes a keeper without accepting. Offering to keep an item counts as accepting.
- An item has only one keeper at a time.
- A keeper is on the trip, is there on the day that the owner leaves, and stays longer.
- Every item is on one person's list to bring, and on one person's list to take home.

## Other rules
