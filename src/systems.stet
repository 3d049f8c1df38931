// The systems that a claim can name. Everyone chooses from one list, so that two agents who mean
// the same system can't spell it differently.
import calls { Edit }
import unicode
import server/backend { Staff, Tx, User }
import ./roles
import ./state { State, System }

pub type SystemName = state.SystemName
pub data ListedSystem { key id: Text, name: SystemName, is_retired: Bool }

export query list(_: User, db: State) -> List<ListedSystem> {
  db.systems.all()
    .to_list()
    .map(((id, system)) => ListedSystem { id, name: system.name, is_retired: system.is_retired })
    .sorted_by(system => (system.is_retired, unicode.name_key(system.name)))
}

export mutation add(staff: Staff, edit db: State, edit tx: Tx, name: SystemName) {
  roles.check_admin(staff.role)
  save(edit db, tx.new_id(), System { name })
}

export mutation rename(
  staff: Staff,
  edit db: State,
  id: Text,
  name: Edit<SystemName>,
) -> SystemName {
  roles.check_admin(staff.role)
  system = find(db, id)
  new_name = name.over(system.name)
  save(edit db, id, System { ..system, name: new_name })
  new_name
}

export mutation set_retired(staff: Staff, edit db: State, id: Text, is_retired: Bool) {
  roles.check_admin(staff.role)
  system = find(db, id)
  db.systems.put(id, System { ..system, is_retired })
}

pub fn name_of(db: State, id: Str) -> Text {
  db.systems.get(id)?.name else panic("a system is never deleted")
}

pub fn find(db: State, id: Str) -> System {
  db.systems.get(id) else fail calls.invalid("Choose a system from the list.")
}

fn save(edit db: State, id: Str, take system: System) {
  if db.systems.has_conflict(id, system) {
    fail calls.invalid("There's already a system with that name.")
  }

  db.systems.put(id, system)
}
