// The drawers of rings. Each customer has one, and the ranch has one for its loaners.
import server/backend { User }
import ../share/rings { Ring, Tag }
import ./access
import ./state { ranch, State }

pub data ListedRing { tag: Tag, ring: Ring }

export query loaners(user: User, db: State) -> List<ListedRing> { listed(db, user, ranch) }

fn listed(db: State, user: User, owner: Str) -> List<ListedRing> {
  access.drawer(db, user, owner).map((tag, ring) => ListedRing { tag, ring })
}
