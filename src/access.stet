// Who may see and do what. Queries and mutations ask these functions, and don't test the user
// themselves. Those that are only for supervisors take `Staff` instead.
import server/backend { User }
import ./roles { Role }

pub fn may_supervise(user: User) -> Bool { user.role >= Role.supervisor.rank() }
