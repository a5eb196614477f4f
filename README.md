# Volcano Station Downtime

A maintenance calendar for the sensors around Iceland's volcanoes. It traces the radio relays between each sensor and the observatory, and confirms a station's downtime only if every volcano keeps enough sensors.

- **Map** draws the network on any date, names the silent sensors, and lets you try a station off.
- **Calendar** has four weeks of downtime and failures, under each volcano's daily count.
- **Bookings** are previewed as they're typed, with the next safe days if yours aren't. One can change its station until it begins. Those that become unsafe or overdue are flagged.
- **Failures** is where anyone reports a station or a sensor failed or repaired, and where the duty scientist allows a volcano fewer sensors for a while, so that work can go on.
- **Network** is where the duty scientist lists volcanoes, stations, links and sensors, and **Log** says who did what.

NOTES.md has the rules, and who may do what.

## Starting it
It's written in Stet. Its tests and `stet run --watch` need Node 22.15 or later, and the tests need Chromium.

    ADMIN_EMAIL=you@example.com ADMIN_PASSWORD=… stet run --watch

Open http://127.0.0.1:8081, sign in, and list a network or load the made-up sample. Invite the others from People, in the account menu. With no mail settings, their invitations are printed. The server also starts with no settings at all, but nobody can sign in until it has an admin. Admins give out roles, and can demote or disable each other. That withdraws the open invitations that the person could no longer send.

share/ has the tracing and the decisions, which both sides use. Start at relays.stet, planning.stet and requests.stet. src/ is the server, with the rules on saved data in state.stet, and site/ is the page.

## What's proved
`stet prove --thorough` proves the rules below. They have these limits:
- They cover what the server saves, and the lists, counts and flags that are worked out from it. Reading a form and drawing a screen are only tested.
- They take Stet's store and its sign-in on trust, and go by the role that an account has. Who may give out roles, and which invitations still work, are only tested.
- They say nothing of a call that crashes, and don't check again what an earlier version saved.

**Tracing**
- A station is connected exactly when a chain of stations that are on leads from it to the observatory. A station is on unless it's switched off or failed.
- A volcano's count is the number of its sensors that are at connected stations and haven't failed, so none counts twice. The rest of its sensors are listed as silent.
- A day's counts have a volcano short exactly when that day fails the check on downtime.
- A preview names exactly the sensors that are silent on one of the booking's remaining days, and wouldn't be without it.

**Booking**
- Downtime is confirmed, moved, extended or given another station only if every volcano keeps the number that it needs on each remaining day. Every other open booking and every failure is counted, so two requests that are unsafe together are never both confirmed. Only a change that keeps its station and takes no new days skips this check.
- That check goes by what's known at the time. A later failure, overdue station, withdrawn allowance or edit of the network can still make a booking unsafe, and it's then flagged.
- Nobody books a day that has passed, a day on which another booking has that station off, or more than 90 days. Today is the server's day in UTC.
- The check accepts every safe request whose dates are allowed. That nothing else refuses one is only tested.
- A change of station is judged as a request for the new station, in place of the old one.
- A booking or a change that succeeds saves the station, days and description that were asked for, and touches no other booking. That a refused one saves nothing is only tested.
- A booking keeps its address and its technician, whoever changes it.
- Canceling a booking or reporting it restored ends that booking, and touches no other.
- Someone who may change a booking can always give up days that haven't begun, if its station stays the same and their form is up to date.
- Downtime that has begun is never removed or canceled, and keeps its first day and its station. Once it's overdue, its station counts as off on every later day, and it can only be reported restored.
- Only a duty scientist or an admin edits the network or someone else's booking. No edit of the network changes a booking.
- No entry in the log is ever changed or removed.

**Failures**
- From the day of its report until it's closed, a failed sensor is never counted. Nor is one whose every chain needs a failed station.
- A repair counts at once, and a past day shows whatever was failed for any part of it.
- A report with a valid note succeeds exactly when its station or sensor is listed and has no open failure, and saves what was reported. So each has one open failure at most.
- Reporting a repair succeeds exactly when that failure is open, and closes no other.
- A failure is never removed, reopened or backdated. Nothing changes both a failure and a booking. An edit of the network closes a failure only if what failed is no longer listed.

**Allowances**
- On each day, a volcano needs its usual number, or that of its own allowance if that's lower. An allowance applies on just its own days, and stops on the day that it's withdrawn.
- Only a duty scientist or an admin grants or withdraws one.
- A new one is below the usual number, doesn't begin in the past and lasts at most 90 days. It shares no day with another for that volcano, unless that has been withdrawn.
- The check accepts every such allowance, and it's saved as it was asked for. That nothing else refuses one is only tested.
- An allowance is never edited, and is removed only with its volcano. Withdrawing a current or coming one always succeeds, and touches no other allowance and no booking.
- A rise in a volcano's requirement withdraws all its current and coming allowances, and no others. No other edit of a volcano touches one.

**Flags and the page's data**
- The page is sent the saved network and every open booking, and nothing that isn't saved. It also gets the failures, allowances and restored bookings that matter from 13 days before the date that it asks about, or from today if that's earlier.
- An open booking is flagged exactly when it's overdue, or a volcano is short on one of its remaining days.
- In a shortage, a booking is "Unsafe" if switching its station on would bring back one of the short volcano's sensors, alone or with other stations that are all needed. That the rest, such as one at a dead end, get "Overlaps a shortage" and not "Unsafe" is only tested.
- A booking's badge follows its own flag, in the calendar and the list too. That every booking appears there, and which badge an unflagged one gets, are only tested.

## What's only tested
`stet test --thorough --scripts` covers the rest:
- That the server confirms, refuses and flags just what a plain model of the rules does, as random requests, changes, failures and allowances are made and days pass on a network of four stations.
- That no station is blamed unless it makes a difference, by examples and against a slow model on random networks of six stations. It isn't true of every network, and NOTES.md has the exception. On random networks of up to 20, the stations that are blamed are also just those that a plain search from each sensor finds.
- All that the page shows, including the map's links, the calendar, the lists of shortages and the failures behind them, the next safe days, and the warning before a requirement rises. One test, of a phone's layout and the pointer, needs `--browser`. No test sees the calendar's colors.
- That every form lets go of a choice that has been removed, that the longest names and texts wrap on a phone, and that a failure's days can be read back whatever its length.
- That a link works just while its last sender has kept the right to send it, against a plain model as random invitations are sent and roles change.
- That an edit of the network is saved as it was typed, and that no two names in a list read the same.
- That a new note or reason of over 200 characters is refused, and that a longer one that's already saved is kept.
- That visitors see nothing, that technicians see no email addresses, that only an admin gives out roles, and what's written in the log.
- Requests at the same moment, screens that are out of date, lost replies, crashes, a network of 200 stations on the built server, and 61 flagged bookings on the page.
- That when 200 stations with 396 bookings are cut off, each of seven steps in Chromium takes at most 2 s or twice its usual time, and a refusal under 1 s. slow/other_outages.sh, which is run by hand, does the same on random networks. About ten stations are off at a time in those. With 60, a step took up to 5 s.

Three things are checked on every change, and not proved. One is that links, sensors, open bookings, open failures and allowances name only what's listed, so that a removal closes a failure or takes a volcano's allowances with it. Another is that only staff set someone else's name. The third is that an open invitation's sender, where one is recorded, is a duty scientist or an admin who isn't disabled.

## Stet's parts
The lists are extra/data_table, and the map is in extra/zoomable. It also uses the look, icons, dialog, toasts, tabs, menus, tooltips and MultiSelect. The calendar isn't a data_table, since its bars span columns and it has nothing to sort. The log is a plain list of sentences. A station, or what a failure or an allowance is for, is chosen with the browser's own select and not the combobox, since that suits a phone, and a booking's station can be picked on the map too.

## Putting it online
Stet's pages are experimental, and `stet doc KNOWN.pages` lists their known bugs.

For a hosting service, run `stet release --verify --target x86_64-linux-gnu` and then `stet deploy docker`, which adds a Dockerfile and out/backup. Ship everything in out/, and give it these settings. `stet doc DEPLOY BACKUPS` has the rest.
- HOST=0.0.0.0 serves other machines, and PORT is 8080 by default. HOSTS lists the names that people call it by, separated by commas, such as notes.example.com or a router's nas.lan or nas.fritz.box. The server refuses any other, apart from an address or a local name such as localhost.
- STET_BEHIND_PROXY=https says that a proxy in front of it handles TLS. With no proxy, as on a local network, set it to `none`. Passwords and cookies then travel unencrypted.
- DATA is the folder that it saves in, which has to be on a disk that lasts. After the first start, set DATA_THERE=1, so that it won't start empty if that disk is missing. Back it up with `out/backup --from FOLDER --to NEW_FOLDER`, and never with cp.
- ADMIN_EMAIL and ADMIN_PASSWORD add an admin. Use an address that's yours, since its mail can reset the password. If no admin can sign in, a new address adds another.
- SMTP is the mail relay's HOST:PORT, and SMTP_LOGIN is user:password@HOST if it needs a login. MAIL_FROM is the sender's address, and SITE_URL is where a mail's links lead.
