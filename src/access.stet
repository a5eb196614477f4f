// Who may see and do what. Queries and mutations get their rows from here, and don't test the user
// themselves. Those that edit the network take `Staff`, which admits duty scientists and admins.
import server/backend { User }
import ../share/days { Day }
import ../share/planning { Plan }
import ./state { State }

// Everyone who is signed in sees the whole network, and every booking.
pub fn plan(db: State, _user: User, today: Day) -> Plan { db.plan(today) }
