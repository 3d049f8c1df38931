// The systems that a claim can name. Everyone chooses from one list, so that two agents who mean
// the same system can't spell it differently.
import unicode
import server/backend { User }
import ./state { State }

pub type SystemName = state.SystemName
pub data ListedSystem { key id: Text, name: SystemName, is_retired: Bool }

export query list(_: User, db: State) -> List<ListedSystem> {
  db.systems.all()
    .to_list()
    .map(((id, system)) => ListedSystem { id, name: system.name, is_retired: system.is_retired })
    .sorted_by(system => (system.is_retired, unicode.name_key(system.name)))
}
