# Volcano Station Downtime

A maintenance calendar for the sensors around Iceland's volcanoes. It traces the radio relays between each sensor and the observatory, and confirms a station's downtime only if every volcano keeps enough sensors.

- **Map** draws the network on any date, names the silent sensors, and lets you try a station off.
- **Calendar** has four weeks of downtime and failures, under each volcano's daily count.
- **Bookings** are previewed as they're typed, with the next safe days if yours aren't. One can change its station until it begins. Those that become unsafe or overdue are flagged.
- **Failures** is where anyone reports a station or a sensor failed or repaired, and where the duty scientist allows a volcano fewer sensors for a while, so that work can go on.
- **Network** is where the duty scientist lists volcanoes, stations, links and sensors, and **Log** says who did what.

NOTES.md has the rules, who may do what, and the open questions.

## Starting it
It's written in Stet. Its tests and `stet run --watch` need Node 22.15 or later.

    ADMIN_EMAIL=you@example.com ADMIN_PASSWORD=… stet run --watch

Open http://127.0.0.1:8081, sign in, and list a network or load the made-up sample. Invite the others from People, in the account menu. With no mail settings, their invitations are printed. The server also starts with no settings at all, but nobody can sign in until it has an admin. Admins give out roles, and can demote or disable each other.

share/ has the tracing and the decisions, which both sides use. Start at relays.stet, planning.stet and requests.stet. src/ is the server, with the rules on saved data in state.stet, and site/ is the page.

## What's proved
`stet prove --thorough` shows these for every call that returns. It takes Stet's store on trust. The rules on mutations cover this build's changes, and not rows that another saved.

**Tracing**
- A station counts as connected exactly when a chain of stations that are on leads from it to the observatory. A station is on unless it's switched off or failed. A volcano's count is the number of its sensors that are at such stations and haven't failed, so none counts twice.
- The sensors that are listed as silent on a day are exactly the others. So each of a volcano's sensors is either named or counted, and some volcano is reported short on just the days that fail the check on downtime.
- A preview's list has exactly the sensors that are silent on one of the booking's remaining days, and wouldn't be without it.

**Booking**
- No mutation confirms, moves or extends downtime, or gives it another station, unless every volcano keeps the number that it needs on each remaining day of it, with every other open booking and every failure counted. So two requests that are unsafe together are never both confirmed. Only a change that keeps its station and takes no new days skips that check.
- No mutation books a day that has passed, a day on which another booking has that station off, or more than 90 days. Today is the server's day in UTC.
- The check accepts every safe request whose dates are allowed, and a booking or a change that succeeds saves what was asked for and touches no other booking. That nothing else refuses such a request is only tested.
- A change of station is judged as a request for the new station, in place of the old one. One that succeeds saves the station, the days and the description together, under the same id. That a refused one saves nothing rests on the store, and is tested.
- No mutation changes a booking's technician.
- A report or a cancellation that succeeds ends that booking, and touches no other.
- Shortening a booking by days that haven't begun, at the same station, always succeeds, whatever the network and the other bookings are, for someone who may change the booking and whose form is up to date.
- An overdue station counts as off on every later day. Once downtime has begun, no mutation removes it, cancels it or changes its first day or its station, and an overdue booking can only be reported restored.
- Only a duty scientist or an admin edits the network or someone else's booking. No edit of the network changes a booking, and no entry in the log is ever changed or removed.

**Failures**
- From the day of its report, and for as long as it's open, a failed sensor is never counted, and nor is one whose every chain needs a failed station. A repair counts at once, and a past day shows whatever was failed for any part of it.
- A report succeeds exactly when its station or sensor is listed and has no open failure, and saves what was reported. So each has one open failure at most. A repair succeeds exactly when that failure is open, and closes no other.
- No mutation removes a failure, reopens one or backdates one. None changes both a failure and a booking, and an edit of the network only closes the failure of something that's no longer listed.

**Allowances**
- On each day, a volcano needs the lowest of its usual number and those of its own allowances that apply then. One applies on just its own days, until the day that it's withdrawn.
- Only a duty scientist or an admin grants or withdraws one. No mutation grants one that isn't below the usual number, begins in the past, lasts over 90 days or shares a day with one for that volcano that hasn't been withdrawn. The check accepts every other, and what's saved is what was asked for. That nothing else refuses one is only tested.
- No mutation edits an allowance, or removes one without its volcano. Withdrawing one that's current or coming always succeeds, and touches no other allowance and no booking.
- A rise in a volcano's requirement withdraws all its current and coming allowances, and no others. No other edit of a volcano touches one.

**Flags and the page's data**
- The plan that the page is sent has exactly the saved network, every open booking, and each restored one that had a station off from 13 days before the date that's asked about. It has the failures and allowances of those days, and of every day from today on. It has nothing that isn't saved.
- An open booking is flagged exactly when it's overdue, or a volcano is short on one of its remaining days. In that second case it's "Unsafe" exactly when its station is among those found in the way of a sensor that a short volcano has lost and that hasn't itself failed, and otherwise "Overlaps a shortage".
- The badge that's worked out for a booking follows that booking's own flag, and so does the one in each of the calendar's bars and each row of the list.
- Those that are found are all off, and include every station whose return would reconnect the sensor, alone or as one of several that are all needed. That a dead end or a detour is left out is only tested.

The proofs stop at these values. What the screens do with them is only tested.

## What's only tested
`stet test --thorough --scripts` covers the rest:
- That the server confirms, refuses and flags just what a plain model of the rules does, as random requests, changes, failures and allowances are made and days pass on a network of four stations.
- That no station is blamed unless it makes a difference, by examples and against a slow model on random networks of six stations. It isn't true of every network, and NOTES.md has the exception.
- All that the page shows, including the map's links, the calendar, the lists of shortages and the failures behind them, the next safe days, and the warning before a requirement rises. One test, of a phone's layout and the pointer, needs `--browser`. No test sees the calendar's colors.
- That an edit of the network is saved as it was typed, and that no two names in a list read the same.
- That a new note or reason of over 200 characters is refused, and that a longer one that's already saved is kept.
- That visitors see nothing, that technicians see no email addresses, and what's written in the log.
- Requests at the same moment, screens that are out of date, lost replies, crashes, a network of 200 stations on the built server, and 61 flagged bookings on the page.

Two things are checked on every change, and not proved. One is that links, sensors, open bookings, open failures and allowances name only what's listed, so that a removal closes a failure or takes a volcano's allowances with it. The other is that only staff set someone else's name.

## Stet's parts
The lists are extra/data_table, and the map is in extra/zoomable. It also uses the look, icons, dialog, toasts, tabs, menus, tooltips and MultiSelect. The calendar isn't a data_table, since its bars span columns and it has nothing to sort. The log is a plain list of sentences. A station, or what a failure or an allowance is for, is chosen with the browser's own select and not the combobox, since that suits a phone, and a booking's station can be picked on the map too.

## Putting it online
Stet's pages are experimental, and `stet doc KNOWN.pages` lists their known bugs.

For a hosting service, run `stet release --verify --target x86_64-linux-gnu` and then `stet deploy docker`, which adds a Dockerfile and out/backup. Ship everything in out/, and give it these settings. `stet doc DEPLOY BACKUPS` has the rest.
- HOST=0.0.0.0 serves other machines, and PORT is 8080 by default. HOSTS lists the names that people call it by, separated by commas, such as notes.example.com or a router's nas.lan or nas.fritz.box. The server refuses any other, apart from an address or a local name such as localhost.
- STET_BEHIND_PROXY=https says that a proxy in front of it handles TLS. With no proxy, as on a local network, set it to `none`. Passwords and cookies then travel unencrypted.
- DATA is the folder that it saves in, which has to be on a disk that lasts. After the first start, set DATA_THERE=1, so that it won't start empty if that disk is missing. Back it up with `out/backup --from FOLDER --to NEW_FOLDER`, and never with cp.
- ADMIN_EMAIL and ADMIN_PASSWORD add an admin. Use an address that's yours, since its mail can reset the password. If no admin can sign in, a new address adds another.
- SMTP is the mail relay's HOST:PORT, and SMTP_LOGIN is user:password@HOST if it needs a login. MAIL_FROM is the sender's address, and SITE_URL is where a mail's links lead.
