# Reviews

## 8 January 2027, at 8b99a7e
Two small bugs, both about dates. I found no unsafe downtime confirmed, no lost data and no way past the roles.

### What I tried
- The built server and Chromium against a separate model, on 24 random networks of nine stations with links both ways: some 600 requests and changes, with failures, allowances, rises and restarts. It compared previews, next safe days, confirmations, silent sensors, counts and badges.
- A visitor's calls, inviting over someone else's account, 60 races between a change and a request, lost and repeated calls, a kill, two people changing one booking, and canceling one that had just moved.
- Typing dates, picking on the map, reloads and Back, the years 0 and 9999, 90 and 91 days, 200 and 201 characters, and odd names.
- 200 stations, 400 sensors and 30 bookings of 90 days, both safe and all cut off. The slowest screen took about 2 s, and choosing a station in the Change form 1.3 s.

### Bugs
The cases here and below begin with the sample network on 1 March 2027.

1. **A failure of over a year is shown as lasting a few days.**
   - Input: report GOD1 failed, and report it repaired on 5 March 2028. Then open the map or the calendar at 1 September 2027.
   - Right answer: dates that say it was failed from 1 March 2027 to 5 March 2028. That's 371 days, and nothing limits a failure's length.
   - What it did: the map says "GOD1 on 1 Mar – 5 Mar", and the calendar "Failed on 1 Mar – 5 Mar". That reads as five days, and leaves out the day on the screen.
2. **Safe days that are under a year away aren't offered, if they'd end more than a year after the first day asked for.**
   - Input: allow Svartsengi 2 from 25 December 2027 to 23 March 2028. In the booking form, choose Reykjanestá from 2 March to 30 May 2027.
   - Right answer: it offers 25 December to 23 March. NOTES.md says that the next safe days are looked for "up to a year on from those that were asked for". These are 298 days on, and booking them is confirmed.
   - What it did: it offered no days. For a request of three days, it does offer 25–27 December.

### For the owner to decide
NOTES.md gives each of these but the last, so they aren't counted as bugs. I tried each.
- **A flagged booking begins by itself, and nobody is mailed.** Tor books Hvolsfjall for 2–3 March, and Una books Heimaey for 4–6 March. Tor doesn't report. Una's booking turns "Unsafe" only at midnight on its own first day, with Katla at 1 of the 3 that it needs. A crew that doesn't look again that morning switches Heimaey off. Should they be told?
- **A wrong station that's booked from today can't be corrected.** A new booking's form starts on today. Book Bláfell for 1–3 March, and a moment later it can be neither changed to Háfell nor canceled. The way out is to report it restored, and 1 March then shows Bláfell as off for good. This is the open question in NOTES.md, and the mistake that the ticket begins with.
- **One short volcano stops all work, even on what has failed.** With Reykjanestá failed, booking Reykjanestá itself is refused, and so is Svartárkot in September. Neither makes the shortage worse. They have to wait for a repair or an allowance.
- **Past days aren't a record.** Raise Katla's need to 5 and remove Háfell's link, and 1 February now says "Too few sensors at Katla". So does a day on which Hvolsfjall was restored before Heimaey went off.
- **A booking can be "Unsafe" at a station that makes no difference.** Take the links S→A, S→B, A→P, B→P, A→C, B→D, P→X, P→Z, X→C and C→D, where D and Z reach the observatory and a volcano needs the sensor at S. With all but S off, X is "Unsafe". It errs on the safe side, and I didn't meet it on a random network.
- **Two names can look the same.** "Háfell" followed by a zero-width space, as pasted text may have, is accepted beside Háfell.
