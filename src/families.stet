// Starting a family, and looking after it.
import server/backend { Tx, User }
import server/private_rows { Private }
import ./access
import ./family { Family, Name, Parent, Settings }
import ./state { State }

pub data Me { name: Text, family_name: Text, is_parent: Bool }

export query me(user: User, db: State) -> Me {
  viewer = access.member(db, user)
  Me {
    name: viewer.family.parents.first_where(it => it.id == viewer.id)?.name else "",
    family_name: viewer.family.settings.name,
    is_parent: viewer.role is :parent,
  }
}

// The time zone is the browser's guess, so one that isn't known doesn't hold the parent up.
export mutation start(
  user: User,
  edit db: State,
  edit tx: Tx,
  time_zone: Text,
  family_name: Name,
  name: Name,
) {
  access.check_has_no_family(db, user)
  settings = Settings {
    name: family_name,
    time_zone: if family.is_time_zone(time_zone) { time_zone } else { "UTC" },
  }

  id = tx.new_id()
  db.families.insert(id, Private(id, Family { settings, parents: [Parent { id: user.id, name }] }))
}
