// Who may see and do what. Queries and mutations ask these functions, and don't test the user
// themselves. What's only for the contractor takes `Staff` instead.
import calls
import server/backend { User }
import ./roles
import ./state { State }

// Someone who has been let in. Only this module can make one, so nothing can skip the check.
pub check Viewer { pub readonly shearer_id: Text?, pub readonly is_contractor: Bool }

pub fn viewer(db: State, user: User) -> Viewer {
  claim succeeds == (db.sign_ins.has(user.id) or user.role >= roles.Role.contractor.rank())
  claim if succeeds {
    result.shearer_id == db.sign_ins.get(user.id)
      and result.is_contractor == (user.role >= roles.Role.contractor.rank())
  }

  (shearer_id, is_contractor) = (db.sign_ins.get(user.id), roles.is_contractor(user.role))
  if shearer_id is none and not is_contractor {
    fail calls.forbidden("You've joined. Now the contractor has to let you in.")
  }

  Viewer { shearer_id, is_contractor }
}
