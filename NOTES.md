# Notes

## Rules that always hold
1. Downtime is confirmed only if, on each of its days, every volcano keeps the number of sensors that it needs on that day. That goes for moving or extending a booking, or changing its station, too.
2. A sensor is connected if it hasn't failed, and a chain of stations that are all on leads from its own to the observatory. A failed station is off. A sensor counts once for each volcano that it watches, however many chains there are.
3. Two requests that are safe separately but unsafe together are never both confirmed.
4. A station is off from its booking's first day until someone reports it restored. Once it's overdue, it counts as off on every day to come.
5. A booking that has begun can't be canceled, and keeps its first day and its station. To go elsewhere, the crew reports the old station restored and books the other. A booking that's restored or canceled never changes again.
6. Nobody books a day that has passed, or a day on which another booking has that station off.
7. A booking that's no longer safe is flagged, and stays booked until a person moves it, cancels it or reports it restored.
8. A change to a booking's station, days and description is saved whole or not at all, and touches no other booking. The booking keeps its address and its technician, whoever changes it.
9. The log is only ever added to.
10. A failure holds on every day from that of its report, until someone reports it repaired or its station or sensor is removed. Nothing else ends it, not even an edit of what has failed, and it ends no booking.
11. A station or a sensor has at most one open failure. No shortage or booking prevents a report.
12. An allowance lowers only its own volcano's number, and only on its own days. It's never edited. Withdrawing it frees its days from today on, and changes no day that has passed.
13. No allowance outlasts a rise in its volcano's usual requirement. The rise withdraws the current and coming ones, and the log has each. Lowering the requirement again doesn't bring them back.
14. Nobody joins by an invitation whose sender has since been disabled, or demoted so that they could no longer send it, going by the role that the invited person has by then. Such an invitation is withdrawn, which takes it out of People and frees its address. Enabling or promoting the sender doesn't bring it back.
15. A form saves and previews just the choices that it shows. If one of them is removed while the form is open, the form lets go of it and keeps the rest of what was typed. The server refuses a call that still names it.

Each person can only do what their role allows:

| Who | Sees | Does |
|-|-|-|
| A visitor | The sign-in form | Nothing. People join by invitation |
| A technician | The network, every booking, failure and allowance, and the log | Books downtime in their own name. Changes, cancels and reports on their own bookings. Reports any station or sensor failed or repaired |
| A duty scientist | That, and people's email addresses | That, for anyone's booking. Edits volcanoes, stations and sensors. Grants and withdraws allowances. Invites and disables technicians |
| An admin | The same | That, and gives out roles |

## Other rules

### Days
- Days are Iceland's, which keeps UTC all year. A booking includes its first and last days.
- A booking's days are named with their year, unless they end in this one. In the log, that's the year of the entry. A failure that ends in another year than it began is named with both years.
- A station counts as on as soon as it's reported restored. A past day shows every station that was off for any part of it, on the network as it's listed now. So it may show a shortage that never happened, if one station was restored before another went off.

### Bookings
- A request is confirmed or refused at once.
- On a day when one volcano is short, no downtime is confirmed anywhere, even at a station that has nothing to do with it.
- The next safe days have to end within 365 days, counting the first day that was asked for. If there are none, the form offers no days, though later ones can still be booked.
- A booking begins by itself on its first day, even if it's flagged.
- The log's entry for a change of station names both stations.
- If a booking begins while an earlier one for that station is overdue, each needs its own report, and the station is off until both have one.

### Flags
- Flags are shown in the app, and nobody is mailed.
- A station that's off blocks a sensor if it would lead the readings on to the observatory, without going back to anywhere that they'd have reached anyway. So a dead end, a spur that's linked both ways and a mere detour don't. The exception is a station that lies beyond several broken ways, and is a different detour after each. It may still count as a blocker, since trying every combination could take too long.
- A flagged booking is "Unsafe" if its station blocks a sensor that a short volcano has lost, and otherwise "Overlaps a shortage". That goes for a failed station too, though canceling its booking wouldn't help. No station blocks a sensor that has itself failed.
- The failures behind a shortage are those of the volcano's own sensors, and of the stations that block its other sensors.

### The network
- A link works one way. "A reaches B" lets A send to B, and the way back has to be listed too.
- The observatory is drawn in Reykjavík, and is always on. Stations have to be in Iceland.
- A volcano needs from 0 to 99 sensors, which may be more than it has.
- No two volcanoes, stations or sensors share a name in their list, whatever its case and the spaces between its words. No station is called Observatory.
- A change to the network or to a requirement is never refused because of the bookings that it makes unsafe.
- A volcano can't be removed while a sensor watches it. A station can't be while it has a sensor or an open booking, or another reaches it. Its finished bookings are kept.
- The sample can only be loaded while nothing is listed.

### Failures and allowances
- A failed sensor's station still relays.
- If a station is both failed and switched off, the map draws it as failed, and the panel lists both.
- A failure that's closed by a removal still shows on its past days, as "A removed station" or "A removed sensor".
- An allowance's number may be as low as 0. Its days are marked even if the usual requirement has since become as low.
- An allowance that has ended can't be withdrawn.

### Invitations
- An invitation belongs to whoever sent it last. Changing the invited person's role, or their asking for a new link, doesn't change whose it is.
- An invitation from before senders were recorded belongs to nobody, until it's sent again.

### Long names
- A long name or text wraps, even within a word. A field, a name on the map, a bar in the calendar and your own name in the top bar have one line, and may be cut short.
