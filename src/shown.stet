// Squares and lines as the page is sent them, with children's names in place of their ids.
import time { Date }
import ../share/grid { Side }
import ../share/prospects { Outlook, Player, Work }
import ./board { Board, Progress }
import ./family { Child, Family, Profile }

pub type Stage = open | claimed | ready | sent_back | approved

// The page passes this back with each move, so nobody acts on a square that has changed since.
pub data ShownSquare {
  week: Date,
  position: Size,
  chore: Text,
  stage: Stage,
  child: Profile? = none,
  since: Moment? = none,
  note: Text = "",
}

pub fn square(owners: Family, week: Date, saved: Board, position: Size) -> ShownSquare {
  open = ShownSquare { week, position, chore: saved.squares[position].chore, stage: :open }
  match saved.squares[position].progress {
    :open => open
    :claimed(id) => ShownSquare { ..open, stage: :claimed, child: owners.profile_of(id) }
    :ready(id, since) => ShownSquare { ..open, stage: :ready, child: owners.profile_of(id), since }
    :sent_back(id, note) => ShownSquare {
      ..open,
      stage: :sent_back,
      child: owners.profile_of(id),
      note,
    }
    :approved(id, since) => ShownSquare {
      ..open,
      stage: :approved,
      child: owners.profile_of(id),
      since,
    }
  }
}

// A child as anyone in the family may see them, even if they've left. Only parents are sent a
// ListedChild, which has their username. A Player is for the code in share/, which can't use a
// Profile.
pub data ShownChild { key id: Text, profile: Profile, has_left: Bool }

pub fn ShownChild.new(child: Child) -> ShownChild {
  ShownChild { id: child.id, profile: child.profile, has_left: child.has_left }
}

// A line is `solo` if it's complete, but one child did all of it.
pub type Outcome = unfinished | solo | won

pub data ShownLine {
  week: Date,
  side: Side,
  number: Size,
  treat: Text,
  outcome: Outcome,
  is_given: Bool,
  approved: Int,
  team: List<Profile>,  // the children who did its approved squares
}

pub fn line(owners: Family, week: Date, saved: Board, number: Size) -> ShownLine {
  require number < saved.prizes.size
  claim (result.outcome is :won) == saved.is_won(number)
  claim result.treat == saved.prizes[number].treat
    and result.is_given == saved.prizes[number].is_given

  doers = saved.positions_in(number).filter_map(position => saved.done_by(position))
  ShownLine {
    week,
    side: saved.side,
    number,
    treat: saved.prizes[number].treat,
    outcome: if saved.is_won(number) {
      :won
    } else if saved.is_complete(number) {
      :solo
    } else {
      :unfinished
    },
    is_given: saved.prizes[number].is_given,
    approved: doers.size,
    team: owners.children.filter(child => doers.has(child.id)).map(child => child.profile),
  }
}

// This is for a week that can be planned, so it's this one or the next.
pub fn outlook(owners: Family, now: Moment, week: Date, saved: Board?) -> Outlook {
  Outlook {
    players: owners.players().map(child => Player { id: child.id, name: child.profile.name }),
    first_day: if week == owners.this_week(now) { owners.weekday(now) } else { :monday },
    work: saved?.squares.map(it => work_of(it.progress)) else [],
  }
}

fn work_of(progress: Progress) -> Work {
  match progress {
    :open => :free
    :claimed(child) | :ready(child, _) | :sent_back(child, _) => :held(child)
    :approved(child, _) => :done(child)
  }
}

pub data Tally { key id: Text, child: Profile, approved: Int }

// How many of these boards' squares each child did. One who has left is listed only if they did
// any.
pub fn tallies(owners: Family, boards: [Board]) -> List<Tally> {
  owners.children.filter_map(child => {
    approved = boards.sum(saved => saved.squares.count(it => it.progress.done_by() == child.id))
    if child.has_left and approved == 0 { return none }
    some(Tally { id: child.id, child: child.profile, approved })
  })
}
