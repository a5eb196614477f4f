// What the page draws its maps and calendars from.
import time
import server/backend { Now, User }
import ../share/days { day_at }
import ../share/planning { Plan }
import ./access
import ./state { State }

// A screen may show this many days before the one that it asks about.
const days_back = 14

// The plan has every open booking, and the finished ones that matter from around a date onward.
export query plan(user: User, db: State, now: Now, around: time.Date? = none) -> Plan {
  today = day_at(now)
  access.plan(db, user, today, since: (around?.day_number() else today) - days_back)
}
