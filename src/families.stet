// Starting a family, and looking after it.
import calls { Edit }
import tzdata
import server/backend { Now, Tx, User }
import server/private_rows { Private }
import ../share/mascots { Mascot }
import ./access
import ./child_accounts
import ./children { ListedChild }
import ./family { Family, Name, Parent, Profile, Settings }
import ./state { State }

pub data Me { name: Text, mascot: Mascot?, is_parent: Bool }

export query me(user: User, db: State) -> Me {
  viewer = access.member(db, user)
  Me {
    name: viewer.family.name_of(viewer.id),
    mascot: viewer.family.profile_of(viewer.id)?.mascot,
    is_parent: viewer.role is :parent,
  }
}

pub data ListedParent { key id: Text, name: Text, is_me: Bool }

pub data Roster {
  settings: Settings,
  parents: List<ListedParent>,
  players: List<ListedChild>,
  removed_children: List<ListedChild>,

  // These are players' ids. If the mark were in a ListedChild, a change to it would make the page
  // ask about that child's removal again.
  needing_passwords: List<Text>,
  may_delete: Bool,
}

export query roster(user: User, db: State, now: Now) -> Roster {
  viewer = access.parent(db, user)
  Roster {
    settings: viewer.family.settings,
    parents: viewer.family.parents.map(it => ListedParent {
      id: it.id,
      name: it.name,
      is_me: it.id == viewer.id,
    }),
    players: viewer.family.players().map(it => children.listed(db, viewer, now, it)),
    removed_children: viewer.family.removed_children()
      .map(it => children.listed(db, viewer, now, it)),
    needing_passwords: viewer.family.players().filter(it => it.needs_new_password).map(it => it.id),
    may_delete: viewer.is_alone(),
  }
}

// The time zone is the browser's guess, so one that isn't known doesn't hold the parent up.
export mutation start(
  user: User,
  edit db: State,
  edit tx: Tx,
  time_zone: Text,
  family_name: Name,
  name: Name,
) {
  access.check_has_no_family(db, user)
  settings = Settings {
    name: family_name,
    time_zone: if family.is_time_zone(time_zone) { time_zone } else { "UTC" },
  }

  id = tx.new_id()
  db.families.insert(id, Private(id, Family { settings, parents: [Parent { id: user.id, name }] }))
}

export query time_zones(user: User, db: State) -> List<Text> {
  _ = access.parent(db, user)
  tzdata.names()
}

export mutation change_settings(user: User, edit db: State, change: Edit<Settings>) -> Settings {
  viewer = access.parent(db, user)
  settings = change.over(viewer.family.settings)
  if not family.is_time_zone(settings.time_zone) {
    fail calls.invalid("Choose a time zone from the list.", field: "time_zone")
  }

  viewer.save_family(edit db, Family { ..viewer.family, settings })
  settings
}

// This frees a grown-up who started a family of their own, but meant to join their partner's.
export mutation delete(user: User, edit db: State, edit tx: Tx) {
  viewer = access.parent(db, user)
  viewer.delete_family(edit db)
  for child in viewer.family.removed_children() {
    child_accounts.change(edit tx, viewer.own_removed_child(child.id), :erase)
  }
}
