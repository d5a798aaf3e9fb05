// What the server saves, and the rules that every change has to follow. Rows are held in memory,
// and each change is synced to a log on disk before the reply is sent.
import time { Date }
import server/members
import server/private_rows { Private }
import server/saved_state
import server/store
import ./board { Board, Square }
import ./fair_play { BoardChange }
import ./family { CodeHash, Family, Role }
import ./membership { FamilyChange }

pub data FamilyIndexes { member: store.Index<Text>, invitation: store.Index<CodeHash> }

pub FamilyIndexes is store.Indexes<Text, Private<Family>> {
  fn add_keys(edit self, _id: Text, stored: Private<Family>) {
    claim every id: Text {
      @member.has(id)
        == ((old @member).has(id) or stored.read_for_index(@member).role_of(id) is not none)
    }

    // The keys are unique, so nobody is in two families.
    for id in stored.read_for_index(@member).member_ids() { @member.add_unique(id) }
    if stored.read_for_index(@invitation).invitation is some(open) {
      @invitation.add_unique(open.code_hash)
    }
  }
}

pub data BoardIndexes { holder: store.Index<Text> }

pub BoardIndexes is store.Indexes<(Text, Date), Private<Board>> {
  fn add_keys(edit self, _key: (Text, Date), stored: Private<Board>) {
    claim every child: Text {
      @holder.has(child)
        == ((old @holder).has(child) or has_holder(stored.read_for_index(@holder).squares, child))
    }

    // The keys are unique, so no child holds squares on two boards.
    for square in stored.read_for_index(@holder).squares {
      if square.progress.holder() is some(child) { @holder.add_unique(child) }
    }
  }
}

pub spec fn has_holder(squares: [Square], child: Text) -> Bool {
  any square in squares { square.progress.holder() == child }
}

// Every row is private, and its owner is its family's id. access.stet says who may look inside.
pub type State {
  pub families: store.Table<Text, Private<Family>, store.InMemory, FamilyIndexes> = store.Table(),

  // By family, and the Monday of the board's week.
  pub boards: store.Table<(Text, Date), Private<Board>, store.InMemory, BoardIndexes> =
    store.Table(),
}

pub State is store.Tables

pub const database = saved_state.Database<State>.new()

// Grown-ups sign in with an email address, which `account.join` confirms. Children have a Username.
pub const store_options: saved_state.Options = saved_state.Options {
  members: members.Options { token_transport: :cookie, names: :custom },

  // Each save's reply stays in memory for a day. A parent's busiest day has under 200.
  max_idempotency_keys_per_caller: 2_000,
}

pub State is saved_state.Stored {
  keeps_members = true
  keeps_jobs = true

  // This runs after every change, whichever mutation made it. If a rule is broken, nothing is
  // saved. It's one long list because each `proved require` has to be in this very function, to be
  // proved of the mutations. In a helper, it would have to hold for any two states at all.
  fn rules(before: State, after: State, edit tx: saved_state.Tx) {
    State { families: _, boards: _ } = after  // A new table won't compile until it's listed here.
    (user_id, now) = (copy tx.user_id, tx.now)

    // ## Families

    kept_family = tx.keeps_rule(
      "only a parent changes their family, or invites someone into it",
      families_follow(before, after, user_id, now, membership.only_parents_change_it),
    )
    proved require kept_family

    kept_founder = tx.keeps_rule(
      "a new family has nobody but its founder",
      families_follow(before, after, user_id, now, membership.starts_with_its_founder),
    )
    proved require kept_founder

    kept_parents = tx.keeps_rule(
      "nobody is made a parent by someone else",
      families_follow(before, after, user_id, now, membership.parents_add_themselves),
    )
    proved require kept_parents

    has_own_accounts = children_have_their_own_accounts(before, after, tx)
    tx.guard_rule("a child's account is the one that has their username", has_own_accounts)

    kept_children = tx.keeps_rule(
      "a child keeps their id, and one who is removed can be brought back",
      families_follow(before, after, user_id, now, membership.children_are_kept),
    )
    proved require kept_children

    kept_names = tx.keeps_rule(
      "no child takes the name of one who is present or can be brought back",
      families_follow(before, after, user_id, now, membership.no_child_takes_anothers_name),
    )
    proved require kept_names

    kept_marks = tx.keeps_rule(
      "when a parent leaves, each present child needs a new password",
      families_follow(before, after, user_id, now, membership.a_leaving_parent_marks_the_children),
    )
    proved require kept_marks

    kept_last_member = tx.keeps_rule(
      "only its last member deletes a family",
      families_follow(before, after, user_id, now, membership.only_its_last_member_deletes_it),
    )
    proved require kept_last_member

    kept_no_strays = tx.keeps_rule(
      "a family's boards are deleted with it",
      boards_go_with_their_family(before, after),
    )
    proved require kept_no_strays

    // ## Boards

    kept_plans = tx.keeps_rule(
      "only a parent changes the chores, limits and treats",
      boards_follow(before, after, user_id, fair_play.only_parents_plan),
    )
    proved require kept_plans

    kept_chores = tx.keeps_rule(
      "neither a chore nor its limits change once it's claimed",
      boards_follow(before, after, user_id, fair_play.claimed_chores_stay),
    )
    proved require kept_chores

    kept_one_each = tx.keeps_rule(
      "a child holds at most one unfinished square",
      boards_follow(before, after, user_id, fair_play.one_square_each),
    )
    proved require kept_one_each

    // That rule sees one board at a time. Across them, the unique index is the guard.
    if not tx.skips_proof {
      proved require if before.has_one_board_each() { after.has_one_board_each() }
    }

    kept_steps = tx.keeps_rule(
      "a child claims a free square and marks it ready, and then a parent checks it",
      boards_follow(before, after, user_id, fair_play.squares_move_fairly),
    )
    proved require kept_steps

    kept_others = tx.keeps_rule(
      "sending a square back changes no other square",
      boards_follow(before, after, user_id, fair_play.sending_back_changes_one_square),
    )
    proved require kept_others

    kept_chosen = tx.keeps_rule(
      "a child only claims a square that's for them",
      boards_follow(before, after, user_id, fair_play.squares_go_to_their_children),
    )
    proved require kept_chosen

    kept_wins = tx.keeps_rule(
      "a line wins once, and keeps its treat",
      boards_follow(before, after, user_id, fair_play.wins_last),
    )
    proved require kept_wins

    kept_treats = tx.keeps_rule(
      "a treat is only given for a line that has won",
      boards_follow(before, after, user_id, fair_play.only_won_treats_are_given),
    )
    proved require kept_treats

    kept_claim_week = tx.keeps_rule(
      "a square is only claimed on this week's board",
      claims_are_on_this_weeks_board(before, after, now),
    )
    proved require kept_claim_week

    kept_claim_day = tx.keeps_rule(
      "a square is only claimed on one of its days",
      claims_are_on_their_days(before, after, now),
    )
    proved require kept_claim_day

    kept_plan_week = tx.keeps_rule(
      "only this week and next are planned",
      plans_are_for_this_week_or_next(before, after, now),
    )
    proved require kept_plan_week
  }
}

// ## The rules about families

// Whether `rule` holds for each family that has been added, changed or deleted.
fn families_follow(
  before: State,
  after: State,
  user_id: Str,
  at: Moment,
  rule: fn(FamilyChange) -> Bool,
) -> Bool {
  after.families.all_changes(before.families, (_, old_row, new_row) => {
    rule(FamilyChange { before: opened(old_row), after: opened(new_row), user_id, at })
  })
}

// A parent can set their child's password, so listing another's account would take it over.
fn children_have_their_own_accounts(before: State, after: State, tx: saved_state.Tx) -> Bool {
  after.families.all_changes(before.families, (_, old_row, new_row) => {
    (was, some(changed)) = (opened(old_row), opened(new_row)) else return true
    changed.players().all(
      child => was?.players().first_where(it => it.id == child.id)?.username == child.username
        or tx.members.by_name(child.username)?.id == child.id
    )
  })
}

fn boards_go_with_their_family(before: State, after: State) -> Bool {
  after.families.all_changes(
    before.families,
    (id, _, new_row) => new_row is not none or after.boards.count_under(id) == 0,
  )
}

// ## The rules about boards

// Whether `rule` holds for each board that has been added, changed or removed. A board that goes
// along with its family is let off.
fn boards_follow(before: State, after: State, user_id: Str, rule: fn(BoardChange) -> Bool) -> Bool {
  after.boards.all_changes(before.boards, (key, old_row, new_row) => {
    if new_row is none and not after.families.has(key.0) { return true }
    role = before.role_in(key.0, user_id)
    rule(BoardChange { before: opened(old_row), after: opened(new_row), user_id, role })
  })
}

fn claims_are_on_this_weeks_board(before: State, after: State, now: Moment) -> Bool {
  after.boards.all_changes(before.boards, ((id, week), old_row, new_row) => {
    not fair_play.takes_a_square(opened(old_row), opened(new_row))
      or (opened(before.families.get(id)) is some(owners) and week == owners.this_week(now))
  })
}

fn claims_are_on_their_days(before: State, after: State, now: Moment) -> Bool {
  after.boards.all_changes(before.boards, ((id, _), old_row, new_row) => {
    not fair_play.takes_a_square(opened(old_row), opened(new_row))
      or (opened(before.families.get(id)) is some(owners)
        and fair_play.claims_are_on(owners.weekday(now), opened(old_row), opened(new_row)))
  })
}

fn plans_are_for_this_week_or_next(before: State, after: State, now: Moment) -> Bool {
  after.boards.all_changes(before.boards, ((id, week), old_row, new_row) => {
    (new_row is none and not after.families.has(id))
      or not fair_play.changes_the_plan(opened(old_row), opened(new_row))
      or (opened(before.families.get(id)) is some(owners) and owners.can_plan(week, now))
  })
}

fn State.role_in(self, family_id: Str, user_id: Str) -> Role? {
  opened(@families.get(family_id))?.role_of(user_id)
}

// This is only for the rules, and a claim in main.stet keeps it that way.
fn opened<T: Copy + Owned>(row: Private<T>?) -> T? {
  stored = try row
  stored.read(private_rows.read_as(stored.owner))
}

// ## What the proofs speak of

pub spec fn State.family_at(self, id: Text) -> Family? { opened(@families.row(id)) }

pub spec fn State.board_at(self, family_id: Text, week: Date) -> Board? {
  opened(@boards.row((family_id, week)))
}

pub spec fn State.has_same_wins(self, before: State) -> Bool {
  every family_id: Text {
    every week: Date {
      every line: Int {
        @board_at(family_id, week)?.is_won(line) == before.board_at(family_id, week)?.is_won(line)
      }
    }
  }
}

// Whether a child has an unfinished square on one of a family's boards.
pub spec fn State.holds_in(self, family_id: Text, week: Date, child: Text) -> Bool {
  @board_at(family_id, week) is some(saved) and has_holder(saved.squares, child)
}

// No child has unfinished squares in two different weeks.
spec fn State.has_one_board_each(self) -> Bool {
  every family_id: Text {
    every child: Text {
      every one: Date {
        every other: Date {
          if @holds_in(family_id, one, child) and @holds_in(family_id, other, child) {
            one == other
          }
        }
      }
    }
  }
}

pub proof fn a_new_server_has_one_board_each() { claim State {}.has_one_board_each() }

// Whether just one board has changed, by a fair move that claims nothing.
pub spec fn State.has_harmless_move(
  self,
  before: State,
  family_id: Text,
  week: Date,
  user_id: Text,
  role: Role,
) -> Bool {
  (was, now) = (before.board_at(family_id, week), @board_at(family_id, week))
  @boards.differs_only_at(before.boards, (family_id, week))
    and fair_play.is_fair(BoardChange { before: was, after: now, user_id, role })
    and not fair_play.takes_a_square(was, now)
    and not fair_play.changes_the_plan(was, now)
    and every child: Text {
      if @holds_in(family_id, week, child) { before.holds_in(family_id, week, child) }
    }
}
