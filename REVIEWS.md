# Reviews

## 2027-01-08, at 739baf5
One small bug, which takes a name that's made on purpose. I found no lost data, panic, leak or wrong chart.

### What I tried
All of it was on the built server and in Chromium, except the late yes below, which was a scene.
- 24 random trips with about 4,200 calls, against a model written from NOTES.md. They agreed on which calls are refused, on the chart, and on all six campers' lists. That took in four time zones, a leap day, the year 9999, trips under way, and four kills and restarts.
- A stranger's calls, another trip's items, a repeated call before and after a restart, and 90 races of "Accept all" with a call-off, new dates or a taking back.
- Double clicks, ticks on a slow or dead network, a question whose row moves, Escape in stacked dialogs, a reload in a form, odd dates and numbers, and printing.
- 50 campers, 100 needs and 30 nights, with 4,900 requests to one person. In the browser, "Accept all" took 3 s, and the slowest screen 5 s.

### Bug
**A name can turn other people's text backwards, or pass for another camper's.**
- Input: Bo and Cy are on a trip. Ed joins as U+202E (right-to-left override) followed by `oB`, and offers to keep Bo's Stove. Or he joins as U+202E, `yC`, U+202C, with Cy's leaving day.
- Right answer: he's refused, or his name is drawn so that it's neither Bo's nor Cy's, and the words around it can be read. README.md says that a newcomer's name doesn't read the same as another camper's, and at this commit excepts only look-alike letters.
- What it did: both names were accepted. With the first, Bo's question reads ".9 luJ irF no emoh ti ekat dna ,4 luJ nuS morf ti peek ot sreffo Bo". With the second, "Leave everything with…" offers "Cy, until Tue Jul 6" twice, so Bo can leave his gear with the wrong person.

### For the owner to decide
Each follows README.md or NOTES.md, or isn't covered by them, but could hurt someone. I saw each happen.
1. **A yes can come a day after the gear has gone.** Bo asks Cy to keep two things, hears nothing, and leaves on Jul 4. At 11:00 UTC on Jul 5, Cy presses "Accept all". With no warning, the chart counts both from Jul 4, and they move to Cy's list to take home.
2. **A later keeper can't record giving an item back.** The line is Bo, Cy and Di, and Di is told to "give it back to Bo". To drop out afterwards, she has to call off Cy to Di, whose question says to do so "only if Cy has it back". If she does, the app says "Cy has Bo's Stove", and stops Cy from dropping out. Bo can clear the whole line, but nothing tells her to ask him.
3. **A trip that's put off at the last minute has handovers that "happened".** Bo was to leave tomorrow, and Cy to keep his Stove. Ann moves the trip by a month, and nobody goes. Both are refused new dates, with "Cy has Bo's Stove", until one of them calls it off. That's one question for each item.
4. **Someone who leaves early, and says so late, loses the record of who has their gear.** Bo leaves the Stove with Cy, as agreed but some days early, and enters his real leaving day two days later. The form says "Cy will be asked again", though it's already too late to accept. The Stove then "goes home with Bo", and Cy's yes is refused.
5. **Items are renumbered.** Bo pledges three Tents, and Cy agrees to keep #2. Bo takes back #1. Cy's is now #1, and "Tent #2" is the one that goes home with Bo, so a list that was printed earlier names the wrong tent.
6. **Names can look alike, or be blank.** "Bo" with a Cyrillic o joins beside Bo, and U+2800 (a blank Braille cell) is accepted as a whole name.

### Harmless
- NOTES.md says that the first press of "Accept all" is refused after someone else has changed the list. It goes through if that change is what brought the button, as when a second request arrives.
- When the chart is scrolled sideways, bits of the dates show to the left of "Gear".
