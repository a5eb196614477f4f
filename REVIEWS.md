# Reviews

## 8 January 2027, at 8b99a7e
Two small bugs, both about dates. I found no unsafe downtime confirmed, no lost data and no way past the roles.

### What I tried
- The built server and Chromium against a separate model, on 24 random networks of nine stations with links both ways: some 600 requests and changes, with failures, allowances, rises and restarts. It compared previews, next safe days, confirmations, silent sensors, counts and badges.
- A visitor's calls, inviting over someone else's account, 60 races between a change and a request, lost and repeated calls, a kill, two people changing one booking, and canceling one that had just moved.
- Typing dates, picking on the map, reloads and Back, the years 0 and 9999, 90 and 91 days, 200 and 201 characters, and odd names.
- 200 stations, 400 sensors and 30 bookings of 90 days, both safe and all cut off. The slowest screen took about 2 s, and choosing a station in the Change form 1.3 s.

### Bugs
The cases here and below begin with the sample network on 1 March 2027.

1. **A failure of over a year is shown as lasting a few days.**
   - Input: report GOD1 failed, and report it repaired on 5 March 2028. Then open the map or the calendar at 1 September 2027.
   - Right answer: dates that say it was failed from 1 March 2027 to 5 March 2028. That's 371 days, and nothing limits a failure's length.
   - What it did: the map says "GOD1 on 1 Mar – 5 Mar", and the calendar "Failed on 1 Mar – 5 Mar". That reads as five days, and leaves out the day on the screen.
2. **Safe days that are under a year away aren't offered, if they'd end more than a year after the first day asked for.**
   - Input: allow Svartsengi 2 from 25 December 2027 to 23 March 2028. In the booking form, choose Reykjanestá from 2 March to 30 May 2027.
   - Right answer: it offers 25 December to 23 March. NOTES.md says that the next safe days are looked for "up to a year on from those that were asked for". These are 298 days on, and booking them is confirmed.
   - What it did: it offered no days. For a request of three days, it does offer 25–27 December.

### For the owner to decide
NOTES.md gives each of these but the last, so they aren't counted as bugs. I tried each.
- **A flagged booking begins by itself, and nobody is mailed.** Tor books Hvolsfjall for 2–3 March, and Una books Heimaey for 4–6 March. Tor doesn't report. Una's booking turns "Unsafe" only at midnight on its own first day, with Katla at 1 of the 3 that it needs. A crew that doesn't look again that morning switches Heimaey off. Should they be told?
- **A wrong station that's booked from today can't be corrected.** A new booking's form starts on today. Book Bláfell for 1–3 March, and a moment later it can be neither changed to Háfell nor canceled. The way out is to report it restored, and 1 March then shows Bláfell as off for good. This is the open question in NOTES.md, and the mistake that the ticket begins with.
- **One short volcano stops all work, even on what has failed.** With Reykjanestá failed, booking Reykjanestá itself is refused, and so is Svartárkot in September. Neither makes the shortage worse. They have to wait for a repair or an allowance.
- **Past days aren't a record.** Raise Katla's need to 5 and remove Háfell's link, and 1 February now says "Too few sensors at Katla". So does a day on which Hvolsfjall was restored before Heimaey went off.
- **A booking can be "Unsafe" at a station that makes no difference.** Take the links S→A, S→B, A→P, B→P, A→C, B→D, P→X, P→Z, X→C and C→D, where D and Z reach the observatory and a volcano needs the sensor at S. With all but S off, X is "Unsafe". It errs on the safe side, and I didn't meet it on a random network.
- **Two names can look the same.** "Háfell" followed by a zero-width space, as pasted text may have, is accepted beside Háfell.

## 8 January 2027, a second review, at 05d80c3
One bug of speed, and two small ones on the page. I found no unsafe downtime confirmed, no lost data and no way past the roles. The code hasn't changed since the review above, so its two bugs are still open, and I looked elsewhere.

### What I tried
All of it was on the built server and in Chromium, but for the last line, which was in scenes.
- The network's forms: odd numbers and positions, the pickers, two people editing one station or volcano, and confirming a dialog after its row or screen had changed.
- Accounts: inviting again, a scientist against an invited admin, odd addresses, old links, a mail relay that's down, and being demoted or disabled with a form open.
- Data saved by two earlier versions (f6d4d65 and 2c06f26), with a note of 5,000 characters. Also going back a version, two servers on one folder, a linked folder, and each of the store's files cut short. I couldn't try `stet deploy docker` or out/backup, since this copy of Stet lacks the tool that makes them.
- 10,000 canceled bookings and every page of their log, and up to 773 short open bookings on 200 stations.
- Each screen on a phone, other time zones, and searching the list of bookings.
- Forms and dialogs left open over midnight, a page that's offline for two days, and a lost reply to an allowance.

### Bugs
1. **When a failure cuts off a large network that has many bookings, the page freezes for 6 to 40 s at each step.**
   - Input: list 200 stations, S0 to S199, in rows of 20. Link each both ways to those beside, above and below it, and let only S0 reach the observatory. Give each two sensors, dealt in turn to 33 volcanoes that need 2. Book each station i from 2 up for four days, starting 1 + 37i mod 86 days from today, and again 90 days later. All 396 are confirmed. Then report S0 failed.
   - Right answer: screens in a second or two, as they are just before the report. README.md names 200 stations as tested, and this is two bookings each. It's also just when people need the map, and when the duty scientist needs the volcano's form.
   - What it did, over two runs:

     | Step | Before the report | After it |
     |-|-|-|
     | Opening the map | 1 s | 20 s |
     | Opening the calendar or the list | 1–2 s | 8–11 s |
     | The map's "Next day" | 1 s | 6–7 s |
     | Opening a volcano's form | 1 s | 15–16 s |
     | Retyping its number | 1 s | 11–17 s |
     | Previewing 90 days at S1 | 2 s | 10–13 s |

     Typing the eight digits of a last day that's 79 days away took 32–42 s, and an open map took 6 s to show someone else's report. The server took 4 s to refuse the 90 days, and another caller's report of a failure waited behind it.
   - On a random network of 200 stations with 773 bookings over a year, the map took 26 s and the volcano's form 40 s. With 100 stations and 144 bookings, each took 4 s. The sample network stays quick with 421 bookings, and the large one takes at most 3 s when only one volcano is short.
2. **A link in a booking's description pushes the navigation off a phone's screen.**
   - Input: book Háfell with the description `See https://docs.example.com/document/d/1BxiMVs0XRA5nFMdKvBdBZjgmUUqptlbs74OgvE2upms/edit`. Open the booking on a phone of 390 by 800.
   - Right answer: the link wraps and the page fits, as it does when the same text is a failure's note.
   - What it did: the page was 642 pixels wide. The link ran off the edge, the map's names shrank, and the bottom bar with all six links was out of view. The booking's own buttons stayed in view.
3. **A station's form is refused over a link that it doesn't show.**
   - Input: on the sample network, edit Bláfell and add Svartárkot under Reaches. Before you save, someone else removes SVA1 and Svartárkot. Press Save.
   - Right answer: it saves the links that it shows, or it shows the removed one so that it can be taken out.
   - What it did: Reaches had only Skálafell, and each Save said "One of the stations that it reaches has been removed." It saved once another link was added.

### For the owner to decide
I tried each. Nothing rules them out, so they aren't counted as bugs.
- **Cutting a link gives no warning, and the log doesn't say what was cut.** Book Hvolsfjall, and then take Bláfjöll out of what Heimaey reaches. The booking turns "Unsafe", but the form doesn't say that it will, as a volcano's does. The log has only "edited the station Heimaey", so the next person on duty can't see what to put back. A rename's entry has only the new name.
- **A disabled admin's invitations still work.** An admin invites a second address of theirs as an admin, and is then disabled. The link still makes that address an admin. People lists it as invited, but not by whom, and the log has nothing about accounts.
- **A tab that's open during an upgrade goes on with the old rules, and doesn't say so.** I left the map of f6d4d65 open, started this version, and reported Reykjanestá failed. Over a minute later that tab showed a new booking, but still said "Every volcano has enough sensors", with Svartsengi at 4 of 4. The server decides by the new rules. A screen on a wall would have to be reloaded by hand.
- **Two people can have one name, and a name can't be corrected once its invitation is accepted.** Bookings and the log show only the name.
- **Positions take no decimal comma.** "63,66", as it's written in Iceland, gets "Enter a number."
