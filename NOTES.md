# Notes

## Open questions
- **Should a shortage at one volcano stop work everywhere?** The brief says that *every* volcano has to keep enough sensors, and the app takes that literally. On a day when one volcano is short, no downtime is confirmed, even at a station that has nothing to do with it.
- **May an overdue booking be given a new last day?** For now it may not, since others could then plan on a station that nobody has reported restored.
- **Do radio links work both ways?** For now they don't. "A reaches B" lets A send to B, and the way back has to be listed too.
- **Should technicians also report switching a station off?** For now a booking begins by itself on its first day, even if it's flagged. Someone who stays away then reports the station restored.
- **Should one report do for every booking that has the station off?** For now each needs its own. If Una reports East restored while Tor's earlier booking there is overdue, her booking says "Restored", but East counts as off until Tor or a duty scientist reports it too. That errs toward refusing downtime.
- **Should a past day show a shortage that never happened?** For now it can. If East is restored in the morning and West goes off that afternoon, the day afterward shows both off and "Too few sensors". The alternative is to save the time of each report and each switching off.
- **May a booking be called "Unsafe" when it only overlaps a shortage?** For now it may, in the rare case under "Other rules". It's flagged either way, and no request is decided by it. An exact answer could take exponential time.

## Rules that always hold
1. Downtime is confirmed only if every volcano keeps enough sensors connected on every day of it. That goes for moving or extending a booking too.
2. A sensor is connected if a chain of stations that are all on leads from its own to the observatory. It counts once for each volcano that it watches, however many chains there are.
3. Two requests that are safe separately but unsafe together are never both confirmed.
4. A station is off from its booking's first day until someone reports it restored. Once it's overdue, it counts as off on every day to come.
5. A booking that has begun can't be canceled, and keeps its first day. One that's restored or canceled never changes again.
6. Nobody books a day that has passed, or a day on which that station is already off.
7. A booking that's no longer safe is flagged, and stays booked until a person moves it, cancels it or reports it restored.
8. The log is only ever added to.

| Who | Sees | Does |
|-|-|-|
| A visitor | The sign-in form | Nothing. People join by invitation |
| A technician | The network, every booking and the log | Books downtime in their own name. Moves, cancels and reports on their own bookings |
| A duty scientist | That, and people's email addresses | That, for anyone's booking. Edits volcanoes, stations and sensors. Invites and disables technicians |
| An admin | The same | That, and gives out roles |

## Other rules
- Days are Iceland's, which keeps UTC all year. A booking includes its first and last days, and lasts at most 90.
- A booking's days are named with their year, unless they end in this one. In the log, that's the year of the entry.
- A request is confirmed or refused at once. A refused one isn't kept.
- Giving up days that haven't begun is always allowed, even if what's left is still unsafe, or an earlier booking at that station is overdue.
- A station counts as on as soon as it's reported restored. A past day shows every station that was off for any part of it, on the network as it's listed now.
- If a booking begins while an earlier one for that station is overdue, each needs its own report.
- A change to the network or to a requirement is never refused because of the bookings that it makes unsafe.
- A volcano needs from 0 to 99 sensors, which may be more than it has.
- A flagged booking is "Unsafe" if its station stands in the way of a sensor that a short volcano has lost, and otherwise "Overlaps a shortage". Flags are shown in the app, and nobody is mailed.
- A station that's off stands in a sensor's way if it would lead the readings on to the observatory, without going back to anywhere that they'd have reached anyway. So a dead end, a spur that's linked both ways and a mere detour don't. The exception is a station that lies beyond several broken ways, and is a different detour after each. It may still be blamed, since trying every combination could take too long.
- The observatory is drawn in Reykjavík, and is always on. Stations have to be in Iceland.
- No two volcanoes, stations or sensors share a name in their list, whatever its case and the spaces between its words. No station is called Observatory.
- A volcano can't be removed while a sensor watches it. A station can't be while it has a sensor or an open booking, or another reaches it. Its finished bookings are kept.
- The next safe days are looked for up to a year on from those that were asked for.
- The sample can only be loaded while nothing is listed.
