# Reviews

## 2027-01-08, at 739baf5
One small bug, which takes a name that's made on purpose. I found no lost data, panic, leak or wrong chart.

### What I tried
All of it was on the built server and in Chromium, except the late yes below, which was a scene.
- 24 random trips with about 4,200 calls, against a model written from NOTES.md. They agreed on which calls are refused, on the chart, and on all six campers' lists. That took in four time zones, a leap day, the year 9999, trips under way, and four kills and restarts.
- A stranger's calls, another trip's items, a repeated call before and after a restart, and 90 races of "Accept all" with a call-off, new dates or a taking back.
- Double clicks, ticks on a slow or dead network, a question whose row moves, Escape in stacked dialogs, a reload in a form, odd dates and numbers, and printing.
- 50 campers, 100 needs and 30 nights, with 4,900 requests to one person. In the browser, "Accept all" took 3 s, and the slowest screen 5 s.

### Bug
**A name can turn other people's text backwards, or pass for another camper's.**
- Input: Bo and Cy are on a trip. Ed joins as U+202E (right-to-left override) followed by `oB`, and offers to keep Bo's Stove. Or he joins as U+202E, `yC`, U+202C, with Cy's leaving day.
- Right answer: he's refused, or his name is drawn so that it's neither Bo's nor Cy's, and the words around it can be read. README.md says that a newcomer's name doesn't read the same as another camper's, and at this commit excepts only look-alike letters.
- What it did: both names were accepted. With the first, Bo's question reads ".9 luJ irF no emoh ti ekat dna ,4 luJ nuS morf ti peek ot sreffo Bo". With the second, "Leave everything with…" offers "Cy, until Tue Jul 6" twice, so Bo can leave his gear with the wrong person.

### For the owner to decide
Each follows README.md or NOTES.md, or isn't covered by them, but could hurt someone. I saw each happen.
1. **A yes can come a day after the gear has gone.** Bo asks Cy to keep two things, hears nothing, and leaves on Jul 4. At 11:00 UTC on Jul 5, Cy presses "Accept all". With no warning, the chart counts both from Jul 4, and they move to Cy's list to take home.
2. **A later keeper can't record giving an item back.** The line is Bo, Cy and Di, and Di is told to "give it back to Bo". To drop out afterwards, she has to call off Cy to Di, whose question says to do so "only if Cy has it back". If she does, the app says "Cy has Bo's Stove", and stops Cy from dropping out. Bo can clear the whole line, but nothing tells her to ask him.
3. **A trip that's put off at the last minute has handovers that "happened".** Bo was to leave tomorrow, and Cy to keep his Stove. Ann moves the trip by a month, and nobody goes. Both are refused new dates, with "Cy has Bo's Stove", until one of them calls it off. That's one question for each item.
4. **Someone who leaves early, and says so late, loses the record of who has their gear.** Bo leaves the Stove with Cy, as agreed but some days early, and enters his real leaving day two days later. The form says "Cy will be asked again", though it's already too late to accept. The Stove then "goes home with Bo", and Cy's yes is refused.
5. **Items are renumbered.** Bo pledges three Tents, and Cy agrees to keep #2. Bo takes back #1. Cy's is now #1, and "Tent #2" is the one that goes home with Bo, so a list that was printed earlier names the wrong tent.
6. **Names can look alike, or be blank.** "Bo" with a Cyrillic o joins beside Bo, and U+2800 (a blank Braille cell) is accepted as a whole name.

### Harmless
- NOTES.md says that the first press of "Accept all" is refused after someone else has changed the list. It goes through if that change is what brought the button, as when a second request arrives.
- When the chart is scrolled sideways, bits of the dates show to the left of "Gear".

## 2027-01-08, at b5fc3b7
A second review of the same code, which looked where the first didn't. One small bug, which takes a poor connection. I found no panic, leak or wrong chart.

### What I tried
All of it was on the built server, and the screens were in Chromium.
- Accounts: joining with an address that's taken, a reload while waiting for the code, a mail relay that's down across a restart, and using a reset link twice. Also a session that ends under an open form, with the same person or another signing in, and Back after signing out.
- Data that two earlier releases really saved (65aa871 and de9c35c), with an old tab still open, and then going back to those releases. Also a journal that's cut short.
- Forms and questions while someone else changes their subject, or while the connection stalls. Also Back in a form, double taps, and eight tabs at once.
- A former camper's requests for each screen, a join that's replayed after a removal, and calls from another site's page.
- Screens that are 320, 390 and 800 pixels wide with long names, names in other scripts or with markup, six locales, plain HTTP on a local network, and printing the chart.
- One person on 100 trips, each with 50 campers, 100 needs and 5,000 items. Their list of trips took under 2 s, and didn't hold up other callers.

### Bug
**New dates from a screen that's out of date end agreed handovers, with no warning.**
- Input: Bo is there from Jul 2 to 4, Cy from Jul 3 to 6, and Di from Jul 4 to 8. Bo has asked Cy to keep his Stove, and has "My list" open when his connection stalls. Cy accepts, and asks Di, who accepts too. Bo opens "Change my dates", enters Jul 3 as his leaving day, and presses Save. His connection then comes back.
- Right answer: nothing is saved until he has been told that Cy will be asked again, and that the handover to Di will be off. NOTES.md says "The form warns of that", and that the dates form "first name[s] the later keepers". With a good connection it says both, and taking back the pledge over the same stalled connection is refused, "because this has changed since you saw it".
- What it did: the form had no warning, and the dates were saved. Cy's yes became a request, and Di's handover was gone. Nothing told Bo that Di had ever been in the line. The same happens with dates that don't fit, such as Jul 6, which end both handovers. It also happens if the connection is cut outright, though the page then says that it couldn't be brought up to date.

### For the owner to decide
Each follows README.md or NOTES.md, or isn't covered by them, but could hurt someone. I saw each happen.
1. **Anyone with the link can read a trip and leave no trace.** Ed joins, reads the gate code in the notes and when everyone is away from home, and drops out. The organizer's plan is then just as it was, and his link still works. Dropping out doesn't replace the link, as a removal does.
2. **Two questions don't say which handovers they end.** The Stove's line is Bo, Cy and Di, months before the trip. "Remove Cy?" speaks only of Cy's pledges and the link, but going ahead takes the Stove off Di's list too. "Take back your pledge?" names neither keeper. Calling off and the dates form do name them.
3. **A last keeper can shorten their promise unwarned.** Ann has agreed to keep Bo's Stove until Jul 9, and moves her leaving day to Jul 5. The form says nothing about the Stove, and Bo isn't asked.
4. **Moving a trip by a week loses its handovers.** Bo, Cy and Di each move their dates by the same seven days, so the line would fit as before. But it lapses when the first of them saves, and each handover has to be agreed again.
5. **A printed chart stops at the 20th night.** On upright letter paper, the last ten nights of a 30-night trip are cut off, with no second page. Only "My list" has a Print button.
6. **A trip that's moved to another year gives a puzzling refusal.** Ann moves Jul 2 to 9 from 2027 to 2028. Bo reads that he's "still down for Fri Jul 2 – Sun Jul 4", and saving those dates gets "Choose dates from July 2 to July 9." Neither gives a year.

### Harmless
- On a phone, a square's dialog scrolls sideways if whoever has the item has a name of about 38 characters.
- If a session ends under a form that has entries, pressing Escape three times puts "Discard what you've entered?" over the sign-in form. It shows nothing of the trip.
