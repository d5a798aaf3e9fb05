#!/bin/sh
# Adds a careless export to a copy of the project, once for each way to change an account, and fails
# unless `stet check` refuses it for that reason.
cd "$(dirname "$0")/.." || exit
copy=$(mktemp -d)
trap 'rm -rf "$copy"' EXIT
cp -R package.stet proofs saved share site src "$copy"
status=0

# The export only checks that `id` is in the family, so a parent could use it on another.
plant() {
  cat src/children.stet - > "$copy/src/children.stet" <<END

export mutation planted(_user: User, id: Text, password: Password) -> After<Planted, ()> {
  After(Planted { id, password: backend.hash_password(password, database) })
}

data Planted { id: Text, password: PasswordHash }

Planted is backend.Change {
  fn save(self, user: User, edit db: State, edit tx: Tx) {
    viewer = access.parent(db, user)
    if viewer.family.role_of(@id) is none { fail calls.not_found() }
    $1
  }
}
END
}

# Takes what the refusal has to say, and the line to plant.
expect_refusal() {
  plant "$2"
  if (cd "$copy" && nice -n 19 stet check) > "$copy/log" 2>&1 || ! grep -q "$1" "$copy/log"; then
    echo "This wasn't refused with $1: $2"
    cat "$copy/log"
    status=1
  fi
}

for call in \
  'set_password(edit tx, @id, @password' \
  'set_name(edit tx, @id, "stolen"' \
  'disable(edit tx, @id' \
  'enable(edit tx, @id' \
  'remove_account(edit tx, @id' \
  'end_sessions(edit tx, @id'
do
  expect_refusal other-route "members.$call, members.allowed_by_app(), database)"
done

expect_refusal private-field \
  'own = access.OwnChild { parent_id: user.id, family: viewer.family, at: 0 }
    child_accounts.change(edit tx, own, :erase)'

exit $status
