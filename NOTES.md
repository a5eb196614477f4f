# Notes

## Open questions
There are none.

## Rules that always hold
1. Downtime is confirmed only if, on each of its days, every volcano keeps the number of sensors that it needs on that day. That goes for moving or extending a booking, or changing its station, too.
2. A sensor is connected if it hasn't failed, and a chain of stations that are all on leads from its own to the observatory. A failed station is off. A sensor counts once for each volcano that it watches, however many chains there are.
3. Two requests that are safe separately but unsafe together are never both confirmed.
4. A station is off from its booking's first day until someone reports it restored. Once it's overdue, it counts as off on every day to come.
5. A booking that has begun can't be canceled, and keeps its first day and its station. To go elsewhere, the crew reports the old station restored and books the other. A booking that's restored or canceled never changes again.
6. Nobody books a day that has passed, or a day on which another booking has that station off.
7. A booking that's no longer safe is flagged, and stays booked until a person moves it, cancels it or reports it restored.
8. The log is only ever added to.
9. A failure holds on every day from that of its report, until someone reports it repaired or its station or sensor is removed. Nothing else ends it, and it ends no booking.
10. A station or a sensor has at most one open failure. No shortage or booking prevents a report.
11. An allowance lowers only its own volcano's number, only on its own days, and never outlasts a rise in that volcano's requirement.
12. An allowance is never edited. Withdrawing it changes no day that has passed.
13. A change of station is saved whole or not at all, and touches no other booking.
14. A booking keeps its technician, whoever changes it.
15. Nobody joins by an invitation whose sender has since been disabled, or has lost the right to send it.
16. A form saves and previews just the choices that it shows.

| Who | Sees | Does |
|-|-|-|
| A visitor | The sign-in form | Nothing. People join by invitation |
| A technician | The network, every booking, failure and allowance, and the log | Books downtime in their own name. Changes, cancels and reports on their own bookings. Reports any station or sensor failed or repaired |
| A duty scientist | That, and people's email addresses | That, for anyone's booking. Edits volcanoes, stations and sensors. Grants and withdraws allowances. Invites and disables technicians |
| An admin | The same | That, and gives out roles |

## Other rules
- Days are Iceland's, which keeps UTC all year. A booking includes its first and last days, and lasts at most 90.
- A booking's days are named with their year, unless they end in this one. In the log, that's the year of the entry.
- A request is confirmed or refused at once. A refused one isn't kept.
- On a day when one volcano is short, no downtime is confirmed anywhere, even at a station that has nothing to do with it.
- A booking begins by itself on its first day, even if it's flagged. An overdue one can't be given a new last day.
- A link works one way. "A reaches B" lets A send to B, and the way back has to be listed too.
- A booking's station, days and description can change in one go, and it keeps its address. A change of station is judged as a request for the new station in place of the old one, even for the same days or fewer. Its entry in the log names both stations.
- Giving up days that haven't begun is always allowed if the station stays the same, even if what's left is still unsafe, or an earlier booking at that station is overdue.
- A station counts as on as soon as it's reported restored. A past day shows every station that was off for any part of it, on the network as it's listed now. So it may show a shortage that never happened, if one station was restored before another went off.
- If a booking begins while an earlier one for that station is overdue, each needs its own report, and the station is off until both have one.
- A change to the network or to a requirement, or the withdrawal of an allowance, is never refused because of the bookings that it makes unsafe.
- A volcano needs from 0 to 99 sensors, which may be more than it has.
- A flagged booking is "Unsafe" if its station stands in the way of a sensor that a short volcano has lost, and otherwise "Overlaps a shortage". No station is blamed for a sensor that has itself failed. Flags are shown in the app, and nobody is mailed.
- A station that's off stands in a sensor's way if it would lead the readings on to the observatory, without going back to anywhere that they'd have reached anyway. So a dead end, a spur that's linked both ways and a mere detour don't. The exception is a station that lies beyond several broken ways, and is a different detour after each. It may still be blamed, since trying every combination could take too long.
- The observatory is drawn in Reykjavík, and is always on. Stations have to be in Iceland.
- No two volcanoes, stations or sensors share a name in their list, whatever its case and the spaces between its words. No station is called Observatory.
- A volcano can't be removed while a sensor watches it. A station can't be while it has a sensor or an open booking, or another reaches it. Its finished bookings are kept.
- The next safe days are looked for up to a year on from those that were asked for.
- If something that's chosen in an open form is removed, the form lets go of it and keeps the rest of what was typed. The server refuses a call that still names it.
- A long name or text wraps, even within a word. A field, a name on the map, a bar in the calendar and your own name in the top bar have one line, and may be cut short.
- The sample can only be loaded while nothing is listed.

### Invitations
- An invitation belongs to whoever sent it last. Changing the invited person's role, or their asking for a new link, doesn't change whose it is.
- Disabling someone withdraws their invitations that haven't been accepted. Demoting someone withdraws those that they could no longer send, going by the role that the invited person has by then.
- A withdrawn invitation leaves People and frees its address. Enabling or promoting its sender doesn't bring it back.
- An invitation from before senders were recorded belongs to nobody, until it's sent again.

### Failures
- A failed sensor is silent for all its volcanoes, and its station still relays.
- A repair counts at once. A past day shows whatever was failed for any part of it.
- A failure that ends in another year than it began is named with both years.
- A new failure's note has at most 200 characters. A longer one that's already saved is kept.
- A booking at a failed station is "Unsafe" if that station is in a short volcano's way, though canceling it wouldn't help.
- A failed station is booked by the usual rules. If it's both failed and switched off, the map draws it as failed, and the panel lists both.
- Editing a station or a sensor keeps its failure, and removing it closes the failure.
- A failure that's closed by a removal still shows on its past days, as "A removed station" or "A removed sensor".
- The failures behind a shortage are those of the volcano's own sensors, and of the stations in the way of its other sensors.

### Allowances
- On an allowance's days, its volcano needs the lower of its number and the usual requirement. Those days are marked even if the usual one has since become as low.
- Its number runs from 0 to one below the usual. It can't begin in the past, last over 90 days, or share a day with another for that volcano.
- A new allowance's reason has at most 200 characters. A longer one that's already saved is kept.
- One that's withdrawn stops applying from that day on, and frees those days. One that has ended can't be withdrawn.
- Raising a volcano's usual requirement withdraws its current and coming allowances, and the log has each. Lowering it again doesn't bring them back.
- Removing a volcano removes its allowances.
