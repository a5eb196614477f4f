# Volcano Station Downtime

Sensors around Iceland's volcanoes send their readings to an observatory through chains of radio stations. Switching one station off for maintenance can silence sensors that are far away from it. This web app is a maintenance calendar that traces those chains. It confirms a station's downtime only if every volcano keeps the number of sensors that it needs.

A duty scientist lists the network, and technicians book downtime and report when a station is restored. They have these screens:
- **Map** draws the network on any date, names the silent sensors, and lets you try a station off.
- **Calendar** shows four weeks of downtime and failures, under each volcano's daily count.
- **Bookings** lists the downtime, and flags any that has become unsafe or overdue. A booking's form shows what would go silent as you type, and offers the next safe days if yours aren't.
- **Failures** is where anyone reports a station or a sensor failed or repaired. It's also where the duty scientist grants an allowance, which lets a volcano do with fewer sensors for a while, so that work can go on.
- **Network** is where the duty scientist lists the volcanoes, stations, links and sensors.
- **Log** says who did what.

NOTES.md has the rules that always hold, and says who may do what.

## Trying it
You need Stet, and Node 22.15 or later. Start the app from this folder, with an admin's address and a password of your choice. These will do on your own machine:

    ADMIN_EMAIL=you@example.com ADMIN_PASSWORD=try-the-sample stet run --watch

1. Open http://127.0.0.1:8081, and sign in with that address and password. The page says "No stations are listed yet".
2. Press **Load a made-up sample**. A map of 20 stations appears, and beside it "Every volcano has enough sensors". Katla has "5 of 5, needs 3".
3. Press **Book downtime**. Choose the station Hvolsfjall, set the first day to tomorrow, and type "New batteries" as the work. The form says "Every volcano keeps enough sensors", since Katla's readings can go round by Heimaey.
4. Press **Book it**. The page says "Your downtime is confirmed.", and shows Hvolsfjall with the badge "Confirmed".
5. Go to **Bookings**, press **Book downtime**, and fill in the same day and work for Heimaey. That would close the other way round, so the form says "This can't be confirmed", and "It silences GOD1, GOD2, HAF1, and RJU1."
6. Press **Book it** anyway. The server refuses, and nothing is saved. If tomorrow is 2 March, the page says "Not confirmed. With this downtime, Katla has 1 sensor connected on 2 Mar, and needs 3."

Stop the app with Ctrl-C. It keeps what you've entered in the folder data/, so delete that to start again.

Other people join only by invitation, which you send from **People** in the account menu. If there are no mail settings, `stet run` prints each invitation's link in the terminal. Admins give out roles, and can demote or disable each other. The server also starts with no settings at all, but nobody can sign in until it has an admin.

## What's proved
`stet prove --thorough` proves the rules below for every input. In short, the sensors are counted correctly, unsafe downtime is never confirmed, and a booking that becomes unsafe later is flagged.

The proofs have three limits:
- They cover what the server saves, and the lists, counts and flags that are worked out from it. Reading a form and drawing a screen are only tested.
- They take Stet's store and its sign-in on trust, and go by the role that an account has.
- They say nothing of a call that crashes, and don't check again what an earlier version saved.

### The sensors are counted correctly
- A station is on unless it's switched off or failed. It's connected exactly when a chain of stations that are on leads from it to the observatory.
- A volcano's count is the number of its sensors that are at connected stations and haven't failed, so none counts twice. The rest are listed as silent.
- A day's counts show a volcano short exactly when downtime would fail its check on that day.
- A preview names exactly the sensors that are silent on one of the booking's remaining days, and wouldn't be without it.

### Unsafe downtime is never confirmed
- Downtime is confirmed, moved or extended only if every volcano keeps the number that it needs on each remaining day. The check counts every other open booking and every failure, so two requests that are unsafe together are never both confirmed.
- A change of station is judged as a request for the new station, in place of the old one. Only a change that keeps its station and takes no new days skips the check.
- Nobody books a day that has passed, a day on which another booking has that station off, or more than 90 days. Today is the server's day in UTC.
- The check accepts every safe request whose dates are allowed.
- Someone who may change a booking can always give up days that haven't begun, if its station stays the same and their form is up to date.

### A booking that becomes unsafe is flagged
The check goes by what's known at the time. A later failure, overdue station, withdrawn allowance or edit of the network can still make a booking unsafe.
- An open booking is flagged exactly when it's overdue, or a volcano is short on one of its remaining days. A badge follows its own booking's flag, in the calendar and the list too.
- In a shortage, a booking is "Unsafe" if switching its station on would bring back one of the short volcano's sensors, alone or with other stations that are all needed.
- The page works from the saved network and every open booking, and is sent nothing that isn't saved. It also gets the failures, allowances and restored bookings that matter from 13 days before the date that it asks about, or from today if that's earlier.

### Bookings change only as they should
- A booking or a change that succeeds saves the station, days and description that were asked for. Canceling a booking or reporting it restored ends it. None of these touches another booking.
- A booking keeps its address and its technician, whoever changes it.
- Downtime that has begun is never removed or canceled, and keeps its first day and its station. Once it's overdue, its station counts as off on every later day, and it can only be reported restored.
- Only a duty scientist or an admin edits the network or someone else's booking. No edit of the network changes a booking.
- No entry in the log is ever changed or removed.

### Nothing that has failed is counted
- From the day of its report until it's closed, a failed sensor is never counted. Nor is one whose every chain needs a failed station.
- A repair counts at once, and a past day shows whatever was failed for any part of it.
- A report with a valid note succeeds exactly when its station or sensor is listed and has no open failure, and saves what was reported. Reporting a repair succeeds exactly when that failure is open, and closes no other.
- A failure is never removed, reopened or backdated. Nothing changes both a failure and a booking. An edit of the network closes a failure only if what failed is no longer listed.

### An allowance does no more than it says
- On each day, a volcano needs its usual number, or that of its own allowance if that's lower. An allowance applies on just its own days, and stops on the day that it's withdrawn.
- Only a duty scientist or an admin grants or withdraws one.
- A new one is below the usual number, doesn't begin in the past and lasts at most 90 days. It shares no day with another for that volcano, unless that has been withdrawn. The check accepts every such allowance, and it's saved as it was asked for.
- An allowance is never edited, and is removed only with its volcano. Withdrawing a current or coming one always succeeds, and touches no other allowance and no booking.
- A rise in a volcano's requirement withdraws all its current and coming allowances, and no others. No other edit of a volcano touches one.

## What's checked on every change
These three rules aren't proved, but the server saves nothing that breaks one:
- Links, sensors, open bookings, open failures and allowances name only what's listed. So a removal closes a failure, or takes a volcano's allowances with it.
- Only a duty scientist or an admin sets someone else's name.
- An open invitation's sender, where one is recorded, is a duty scientist or an admin who isn't disabled.

## What's only tested
`stet test --thorough --scripts` covers the rest, and needs Chromium.
- **Refusals.** The server confirms, refuses and flags just what a plain model of the rules does, as random requests, changes, failures and allowances are made and days pass on a network of four stations. That nothing else refuses a safe request or a valid allowance is only tested, and so is that a refused booking or change saves nothing.
- **Which stations are named.** A station that makes no difference, such as one at a dead end, gets "Overlaps a shortage" and not "Unsafe". That's tested by examples, and against a slow model on random networks of six stations. It isn't true of every network, and NOTES.md has the exception. On random networks of up to 20, the stations that are named are just those that a plain search from each sensor finds.
- **The screens.** Tests read back the map and its links, the calendar, the list of bookings, the badges of those that aren't flagged, the shortages and the failures behind them, the next safe days, and the warning before a requirement rises. One test, of a phone's layout and the pointer, needs `--browser`. No test sees the calendar's colors.
- **The forms.** Every form lets go of a choice that has been removed. An edit of the network is saved as it was typed, and no two names in a list read the same. A new failure's note or allowance's reason is refused if it has over 200 characters, and a longer one that's already saved is kept.
- **Text.** The longest names and texts wrap on a phone, a failure's days can be read back whatever its length, and the log says what was done.
- **Accounts.** Visitors see nothing, technicians see no email addresses, and only an admin gives out roles. An invitation works just while its last sender has kept the right to send it, which is compared with a plain model as random invitations are sent and roles change.
- **Bad timing.** Tests make requests at the same moment, use screens that are out of date, lose replies and crash the server.
- **Size and speed.** The built server is tried with 200 stations, and the page with 61 flagged bookings. When 200 stations with 396 bookings are cut off, each of seven steps in Chromium takes at most 2 s or twice its usual time, and a refusal takes under 1 s. slow/other_outages.sh, which is run by hand, does the same on random networks. About ten stations are off at a time in those. With 60, a step took up to 5 s.

## Finding your way in the code
- share/ has the tracing and the decisions, which the server and the page both use. Start at relays.stet, which traces chains, then planning.stet, which checks a day, and requests.stet, which decides a booking. coverage.stet has a day's counts, blockers.stet finds the stations that cut a sensor off, and shortages.stet and flagging.stet build on those.
- src/ is the server. Its tables are in state.stet, and the rules on changing them are in rules.stet. The tests of the screens are here too, with their helpers in support/.
- site/ is the page, and test/ has the scripts that try the built server.

## Stet's parts
The lists are extra/data_table, and the map is in extra/zoomable. It also uses the look, icons, dialog, toasts, tabs, menus, tooltips and MultiSelect. The calendar isn't a data_table, since its bars span columns and it has nothing to sort. The log is a plain list of sentences. A station, or what a failure or an allowance is for, is chosen with the browser's own select and not the combobox, since that suits a phone, and a booking's station can be picked on the map too.

## Putting it online
Stet's pages are experimental.

For a hosting service, run `stet release --verify --target x86_64-linux-gnu` and then `stet deploy docker`, which adds a Dockerfile and out/backup. Ship everything in out/, and give it these settings. `stet doc DEPLOY BACKUPS` has the rest.
- HOST=0.0.0.0 serves other machines, and PORT is 8080 by default. HOSTS lists the names that people call it by, separated by commas, such as notes.example.com or a router's nas.lan or nas.fritz.box. The server refuses any other, apart from an address or a local name such as localhost.
- STET_BEHIND_PROXY=https says that a proxy in front of it handles TLS. With no proxy, as on a local network, set it to `none`. Passwords and cookies then travel unencrypted.
- DATA is the folder that it saves in, which has to be on a disk that lasts. After the first start, set DATA_THERE=1, so that it won't start empty if that disk is missing. Back it up with `out/backup --from FOLDER --to NEW_FOLDER`, and never with cp.
- ADMIN_EMAIL and ADMIN_PASSWORD add an admin. Use an address that's yours, since its mail can reset the password. If no admin can sign in, a new address adds another.
- SMTP is the mail relay's HOST:PORT, and SMTP_LOGIN is user:password@HOST if it needs a login. MAIL_FROM is the sender's address, and SITE_URL is where a mail's links lead.

## Upgrading
Back up the data before you upgrade, since an earlier release may refuse data that a newer one has saved. A tab that's open during an upgrade keeps the old rules until it's reloaded, so ask people to reload, and remember any screen on a wall. The server decides by the new rules meanwhile.
