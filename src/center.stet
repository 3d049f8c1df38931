// The center's settings, and the time on its clock.
import calls { Edit }
import time { Date, TimeOfDay }
import tzdata
import server/backend { Now, Staff, User }
import ../share/minutes { minute_of, time_at }
import ./clock
import ./roles
import ./state { State }

// The time zone is none while its field is blank.
pub data Settings { required: state.Required, time_zone: Text? }

fn shown(saved: state.Settings) -> Settings {
  Settings { required: saved.required, time_zone: saved.time_zone }
}

export query settings(staff: Staff, db: State) -> Settings {
  roles.check_admin(staff.role)
  shown(db.settings)
}

export query time_zones(staff: Staff, _db: State) -> List<Text> {
  roles.check_admin(staff.role)
  tzdata.names()
}

// Days that are already closed keep the required number that they were closed with.
export mutation change_settings(staff: Staff, edit db: State, change: Edit<Settings>) -> Settings {
  roles.check_admin(staff.role)
  changed = change.over(shown(db.settings))
  time_zone = changed.time_zone else ""
  if tzdata.load(time_zone) is none { fail calls.invalid("Choose a time zone from the list.") }
  db.settings = state.Settings { required: changed.required, time_zone }
  changed
}

export query today(_: User, now: Now, db: State) -> Date {
  clock.local(db.settings.time_zone, now).date
}

// To the whole minute, as a claim is.
export query time_now(_: User, now: Now, db: State) -> TimeOfDay {
  time_at(minute_of(clock.local(db.settings.time_zone, now).time))
}
