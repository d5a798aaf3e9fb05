// Starting a family, and looking after it.
import server/backend { Tx, User }
import server/private_rows { Private }
import ../share/mascots { Mascot }
import ./access
import ./children { ListedChild }
import ./family { Family, Name, Parent, Profile, Settings }
import ./state { State }

pub data Me { name: Text, mascot: Mascot?, is_parent: Bool }

export query me(user: User, db: State) -> Me {
  viewer = access.member(db, user)
  Me {
    name: viewer.family.name_of(viewer.id),
    mascot: viewer.family.profile_of(viewer.id)?.mascot,
    is_parent: viewer.role is :parent,
  }
}

pub data ListedParent { key id: Text, name: Text, is_me: Bool }
pub data Roster { settings: Settings, parents: List<ListedParent>, children: List<ListedChild> }

export query roster(user: User, db: State) -> Roster {
  viewer = access.parent(db, user)
  Roster {
    settings: viewer.family.settings,
    parents: viewer.family.parents.map(it => ListedParent {
      id: it.id,
      name: it.name,
      is_me: it.id == viewer.id,
    }),
    children: viewer.family.players().map(it => ListedChild(it)),
  }
}

// The time zone is the browser's guess, so one that isn't known doesn't hold the parent up.
export mutation start(
  user: User,
  edit db: State,
  edit tx: Tx,
  time_zone: Text,
  family_name: Name,
  name: Name,
) {
  access.check_has_no_family(db, user)
  settings = Settings {
    name: family_name,
    time_zone: if family.is_time_zone(time_zone) { time_zone } else { "UTC" },
  }

  id = tx.new_id()
  db.families.insert(id, Private(id, Family { settings, parents: [Parent { id: user.id, name }] }))
}
