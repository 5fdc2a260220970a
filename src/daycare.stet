// The daycare's name and time zone.
import calls { Edit }
import tzdata
import server/backend { Staff, Tx, User }
import ./access
import ./state { Daycare, Name, State }

pub data Settings { name: Name, zone: Text? }

fn Settings.new(saved: Daycare) -> Settings { Settings { name: saved.name, zone: saved.zone } }

export query get(_: User, db: State) -> Settings { Settings(db.daycare) }

export query zone_names(staff: Staff) -> List<Text> {
  access.check_director(staff.role)
  tzdata.names()
}

export mutation update(_: Staff, edit db: State, edit tx: Tx, change: Edit<Settings>) -> Settings {
  access.check_director(tx.role)
  Settings { name, zone } = change.over(Settings(db.daycare))
  if tzdata.load(zone else "") is none {
    fail calls.invalid("Choose a time zone from the list.", field: "zone")
  }

  db.daycare = Daycare { name, zone }
  Settings(db.daycare)
}
