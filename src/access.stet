// Who may see and do what. Queries and mutations get their rows from these functions, and don't
// test the user themselves.
import server/backend { User }
import ./roles { Role }

// An admin is a clerk too.
pub fn is_clerk(user: User) -> Bool { user.role >= Role.clerk.rank() }
