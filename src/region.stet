// The whole network at once.
import server/backend { User }
import ../share/network { Capacity }
import ./state { State }

// The capacity that two or more labs are counting on, with the most overbooked first.
export query shared_capacity(user: User, db: State) -> List<Capacity> {
  var shared = List<Capacity>()
  for _, capacities in db.region(db.network_viewer(user)) {
    shared.extend(capacities.filter(capacity => capacity.promises.size >= 2))
  }

  shared.sorted_by(capacity => capacity.spare - capacity.promised())
}
