// Who may see and do what. Queries and mutations get their rows from here, and don't test the user
// themselves. Those that edit the network take `Staff`, which admits duty scientists and admins.
import server/backend { User }
import ../share/network { Network }
import ./state { State }

// Everyone who is signed in sees the whole network.
pub fn network(db: State, _user: User) -> Network { db.network() }
