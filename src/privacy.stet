// Proves that no reply to a query, and no refusal, depends on words that its caller may not read: a
// draft, a version, a take-out or a send-back. Nothing calls this code. Each proof asks, swaps the
// words for any others, and asks again.
import server/backend { Now, User }
import server/members { Members }
import server/private_rows { Private }
import ../share/wording { Wording }
import ./agenda
import ./handbook
import ./history
import ./roles
import ./routines
import ./state { SendBack, State, TakeOut, Version }
import ./trials
import ./writing

pub type Swap =
  | draft(id: Text, other: Wording)
  | version(id: Text, number: Int, other: Wording)
  | take_out(id: Text, number: Int, other: TakeOut)
  | send_back(id: Text, tester_id: Text, number: Int, other: SendBack)

type Verdict = ProofOnly<Bool>

inline fn is_blind_to<T: Owned, E: Owned>(
  edit db: State,
  user: User,
  swap: Swap,
  ask: fn(State) -> T fails E,
) -> Verdict {
  before = outcome(() => ask(db))
  match swap {
    :draft(id, other) => {
      draft = db.drafts.get(id) else return proof_only(true)
      if draft.owner == user.id { return proof_only(true) }
      db.drafts.put(id, Private(draft.owner, other))
    }
    :version(id, number, other) => {
      version = db.versions.get((id, number)) else return proof_only(true)
      if may_know(db, user, id, number) { return proof_only(true) }
      db.versions.put((id, number), Version {
        ..version,
        wording: Private(version.author_id(), other),
      })
    }
    :take_out(id, number, other) => {
      if may_know_all(db, user, id) { return proof_only(true) }
      db.take_outs.put((id, number), other)
    }
    :send_back(id, tester_id, number, other) => {
      if may_know_all(db, user, id) or tester_id == user.id { return proof_only(true) }
      if not db.send_backs.has((id, tester_id, number)) { return proof_only(true) }
      db.send_backs.put((id, tester_id, number), other)
    }
  }

  after = outcome(() => ask(db))
  proof_only(identical(before, after))
}

// These don't ask access.stet, or a mistake there would change the rule along with the code.
fn may_know_all(db: State, user: User, id: Str) -> Bool {
  roles.is_senior(user.role) or db.routines.get(id)?.author_id == user.id
}

fn may_know(db: State, user: User, id: Str, number: Int) -> Bool {
  is_published = db.handbook.get(id)?.version == number and db.routines.get(id)?.is_retired == false
  has_begun = db.trials.get((id, user.id)) is some(own)
    and own.version == number
    and own.status is not :arranged
  may_know_all(db, user, id) or is_published or has_begun
}

type Outcome<T, E> = replied(T) | refused(E)

fn outcome<T: Owned, E: Owned>(ask: fn() -> T fails E) -> Outcome<T, E> {
  :replied(ask() catch refusal { return :refused(refusal) })
}

// ## The queries
// Add one for each new query that takes `db`. A single proof of them all is too slow. They can
// follow a query's reads of `db` in a list's `map`, but not in a loop, a `filter_map` or a table's
// `map`. A query that also reads the accounts can't take `db`, so it passes both to a function, and
// that's what is proved.

pub fn desk(edit db: State, user: User, swap: Swap, id: Text) -> Verdict fails nothing {
  claim result

  is_blind_to(edit db, user, swap, it => writing.desk(user, it, id))
}

pub fn review(edit db: State, user: User, swap: Swap, id: Text) -> Verdict fails nothing {
  claim result

  is_blind_to(edit db, user, swap, it => writing.review(user, it, id))
}

pub fn sheet(edit db: State, user: User, swap: Swap, id: Text, tester_id: Text) -> Verdict
    fails nothing {
  claim result

  is_blind_to(edit db, user, swap, it => trials.sheet(user, it, id, tester_id))
}

pub fn record(
  edit db: State,
  user: User,
  swap: Swap,
  everyone: Members,
  now: Now,
  id: Text,
) -> Verdict fails nothing {
  claim result

  is_blind_to(edit db, user, swap, it => history.record_of(it, everyone, user, now, id))
}

pub fn entry(edit db: State, user: User, swap: Swap, id: Text) -> Verdict fails nothing {
  claim result

  is_blind_to(edit db, user, swap, it => handbook.entry(user, it, id))
}

pub fn entries(edit db: State, user: User, swap: Swap) -> Verdict fails nothing {
  claim result

  is_blind_to(edit db, user, swap, it => handbook.entries(user, it))
}

pub fn list(edit db: State, user: User, swap: Swap, now: Now) -> Verdict fails nothing {
  claim result

  is_blind_to(edit db, user, swap, it => routines.list(user, it, now))
}

pub fn tasks(edit db: State, user: User, swap: Swap, everyone: Members, now: Now) -> Verdict
    fails nothing {
  claim result

  is_blind_to(edit db, user, swap, it => agenda.tasks_of(it, everyone, user, now))
}

pub fn own_trials(edit db: State, user: User, swap: Swap) -> Verdict fails nothing {
  claim result

  is_blind_to(edit db, user, swap, it => agenda.own_trials(user, it))
}
