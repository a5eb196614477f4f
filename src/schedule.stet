// What the page draws its maps and calendars from.
import server/backend { Now, User }
import ../share/days { day_at }
import ../share/planning { Plan }
import ./access
import ./state { State }

export query plan(user: User, db: State, now: Now) -> Plan { access.plan(db, user, day_at(now)) }
