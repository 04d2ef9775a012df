// Proves that the queries below keep secrets from those who may not know them. Nothing calls this
// code. Each proof asks, swaps a secret for any other, asks again, and claims that the reply or the
// refusal is the same. There are two kinds of secret:
// - The words of a draft, a version, a take-out or a send-back. One exception is claimed in
//   `sheet`: a warning there shows that the version that it was raised on had that same step.
// - Who flagged a step, their note, and why it was dismissed or lifted. Those are under "Flags".
//
// The prover can't compare two runs of a long query in one go. So a run of `prove` steps works
// outward from a small helper to the query, showing that each gives the same on `earlier`, from
// before the swap, as on `db`. A helper may panic, hence each `if … returns`.
import server/backend { Now, User }
import server/members { Members }
import server/private_rows { Private }
import server/store
import ../share/fate { Fate }
import ../share/wording { Reason, Step, Wording }
import ./access
import ./agenda
import ./binder
import ./flags
import ./handbook
import ./history
import ./progress
import ./roles
import ./routines
import ./state { Decision, Flag, FlagKey, Lifting, SendBack, State, TakeOut, Version }
import ./trials
import ./warnings
import ./writing

pub type Swap =
  | draft(id: Text, other: Wording)
  | version(id: Text, number: Int, other: Wording)
  | take_out(id: Text, number: Int, other: TakeOut)
  | send_back(id: Text, tester_id: Text, number: Int, other: SendBack)

// Whether the answer stayed the same.
type IsBlind = ProofOnly<Bool>

inline fn is_blind_to<T: Owned, E: Owned>(
  edit db: State,
  user: User,
  swap: Swap,
  ask: fn(State) -> T fails E,
) -> IsBlind {
  before = outcome(() => ask(db))
  match swap {
    :draft(id, other) => {
      draft = db.drafts.get(id) else return proof_only(true)
      if draft.owner == user.id { return proof_only(true) }
      db.drafts.put(id, Private(draft.owner, other))
    }
    :version(id, number, other) => {
      version = db.versions.get((id, number)) else return proof_only(true)
      if may_know(db, user, id, number) { return proof_only(true) }
      db.versions.put((id, number), Version {
        ..version,
        wording: Private(version.author_id(), other),
      })
    }
    :take_out(id, number, other) => {
      if may_know_all(db, user, id) { return proof_only(true) }
      db.take_outs.put((id, number), other)
    }
    :send_back(id, tester_id, number, other) => {
      if may_know_all(db, user, id) or tester_id == user.id { return proof_only(true) }
      if not db.send_backs.has((id, tester_id, number)) { return proof_only(true) }
      db.send_backs.put((id, tester_id, number), other)
    }
  }

  after = outcome(() => ask(db))
  proof_only(identical(before, after))
}

// These don't ask access.stet, or a mistake there would change the rule along with the code.
fn may_know_all(db: State, user: User, id: Str) -> Bool {
  roles.is_senior(user.role) or db.routines.get(id)?.author_id == user.id
}

fn may_know(db: State, user: User, id: Str, number: Int) -> Bool {
  is_published = db.handbook.get(id)?.version == number and db.routines.get(id)?.is_retired == false
  has_begun = db.trials.get((id, user.id)) is some(own)
    and own.version == number
    and own.status is not :arranged
  may_know_all(db, user, id) or is_published or has_begun
}

type Outcome<T, E> = replied(T) | refused(E)

fn outcome<T: Owned, E: Owned>(ask: fn() -> T fails E) -> Outcome<T, E> {
  :replied(ask() catch refusal { return :refused(refusal) })
}

// ## The queries
// Add one for each new query that takes `db`. A single proof of them all is too slow. They can
// follow a query's reads of `db` in a list's `map`, but not in a loop, a `filter_map` or a table's
// `map`. A query that also reads the accounts can't take `db`, so it passes both to a function, and
// that's what is proved.

pub fn desk(edit db: State, user: User, swap: Swap, id: Text) -> IsBlind fails nothing {
  claim result

  is_blind_to(edit db, user, swap, it => writing.desk(user, it, id))
}

pub fn review(edit db: State, user: User, swap: Swap, id: Text) -> IsBlind fails nothing {
  claim result

  is_blind_to(edit db, user, swap, it => writing.review(user, it, id))
}

// The exception. A warning on a sheet tells its reader one thing about the version that was
// flagged: that it had this same step. So `sheet` only covers the swaps that leave that as it was.
spec fn keeps_warnings(one: State, other: State, id: Str, shown: Wording) -> Bool {
  every key: FlagKey {
    if key.0 == id and flags.is_standing(one, key) {
      every step in shown.steps {
        warnings.is_about(one, key, step) == warnings.is_about(other, key, step)
      }
    }
  }
}

pub fn sheet(edit db: State, user: User, swap: Swap, id: Text, tester_id: Text) -> IsBlind
    fails nothing {
  claim result
    or (trials.sheet(user, old db, id, tester_id) returns before
      and before.wording is some(shown)
      and not keeps_warnings(old db, db, id, shown))

  spec earlier = db
  verdict = is_blind_to(edit db, user, swap, it => trials.sheet(user, it, id, tester_id))

  // No swap changes which warnings stand, and `keeps_warnings` speaks of each of them.
  prove identical(flags.standing(earlier, id), flags.standing(db, id))
  prove every key: FlagKey {
    if flags.standing(earlier, id).has(key) { key.0 == id and flags.is_standing(earlier, key) }
  }

  // This is the one read of words that may have been swapped. Its claims say which places it gives,
  // and that they're in order, so the two lists are the same.
  prove every key: FlagKey, shown: Wording {
    if keeps_warnings(earlier, db, id, shown) and flags.standing(db, id).has(key) {
      if access.places_of_flagged(earlier, key, shown.steps) returns one {
        if access.places_of_flagged(db, key, shown.steps) returns other { identical(one, other) }
      }
    }
  } by {
    same_members_sorted(
      access.places_of_flagged(earlier, key, shown.steps),
      access.places_of_flagged(db, key, shown.steps),
      (a, b) => a < b,
    )
  }

  // So each warning lands on the same steps, and then the sheet's whole list of them is the same.
  prove every key: FlagKey, shown: Wording {
    if keeps_warnings(earlier, db, id, shown) and flags.standing(db, id).has(key) {
      if warnings.placed(earlier, key, shown.steps) returns one {
        if warnings.placed(db, key, shown.steps) returns other { identical(one, other) }
      }
    }
  }

  prove every shown: Wording {
    if keeps_warnings(earlier, db, id, shown) {
      if warnings.for_sheet(earlier, id, shown.steps) returns one {
        if warnings.for_sheet(db, id, shown.steps) returns other { identical(one, other) }
      }
    }
  }

  verdict
}

pub fn record(
  edit db: State,
  user: User,
  swap: Swap,
  everyone: Members,
  now: Now,
  id: Text,
) -> IsBlind fails nothing {
  claim result

  is_blind_to(edit db, user, swap, it => history.record_of(it, everyone, user, now, id))
}

pub fn entry(edit db: State, user: User, swap: Swap, id: Text) -> IsBlind fails nothing {
  claim result

  is_blind_to(edit db, user, swap, it => handbook.entry(user, it, id))
}

pub fn entries(edit db: State, user: User, swap: Swap) -> IsBlind fails nothing {
  claim result

  is_blind_to(edit db, user, swap, it => handbook.entries(user, it))
}

pub fn list(edit db: State, user: User, swap: Swap, now: Now) -> IsBlind fails nothing {
  claim result

  is_blind_to(edit db, user, swap, it => routines.list(user, it, now))
}

pub fn tasks(edit db: State, user: User, swap: Swap, everyone: Members, now: Now) -> IsBlind
    fails nothing {
  claim result

  is_blind_to(edit db, user, swap, it => agenda.tasks_of(it, everyone, user, now))
}

pub fn own_trials(edit db: State, user: User, swap: Swap) -> IsBlind fails nothing {
  claim result

  is_blind_to(edit db, user, swap, it => agenda.own_trials(user, it))
}

pub fn own_flags(edit db: State, user: User, swap: Swap) -> IsBlind fails nothing {
  claim result

  is_blind_to(edit db, user, swap, it => agenda.own_flags(user, it))
}

// This list tells everyone that a page was taken out, so here a swap can't add a take-out.
pub fn pages_to_pull(edit db: State, user: User, swap: Swap) -> IsBlind fails nothing {
  claim result

  if swap is :take_out(id, number, _) and not db.take_outs.has((id, number)) {
    return proof_only(true)
  }

  spec earlier = db
  verdict = is_blind_to(edit db, user, swap, it => binder.pages_to_pull(user, it))

  // No swap touches a trial, so each routine has the same passes.
  prove every id: Text {
    if progress.passes_of(earlier, id) returns one {
      if progress.passes_of(db, id) returns other { identical(one, other) }
    }
  }

  // A line is where a take-out's note is read, and it has that only for those who may know it.
  prove every id: Text, number: Int {
    if progress.passes_of(db, id) returns passes {
      if binder.line(earlier, user, id, number, passes) returns one {
        if binder.line(db, user, id, number, passes) returns other { identical(one, other) }
      }
    }
  }

  // A swap adds no version, so each routine's lines are made for the same numbers.
  prove every id: Text {
    progress.latest_version(earlier, id) == progress.latest_version(db, id)
  }

  prove every id: Text {
    if binder.lines_of(earlier, user, id) returns one {
      if binder.lines_of(db, user, id) returns other { identical(one, other) }
    }
  }

  verdict
}

// ## Flags
// These swap who flagged a step, their note, or why that was dismissed or lifted. They're for the
// queries that read a routine's flags for people other than its author and the seniors.

pub type FlagSwap =
  | flag(note: Reason, flagger_id: Text)
  | dismissal(reason: Reason)
  | lifting(other: Lifting)

inline fn is_blind_to_flag<T: Owned, E: Owned>(
  edit db: State,
  user: User,
  key: FlagKey,
  swap: FlagSwap,
  ask: fn(State) -> T fails E,
) -> IsBlind {
  flag = db.flags.get(key) else return proof_only(true)
  if may_know_all(db, user, key.0) or flag.flagger_id == user.id { return proof_only(true) }
  spec earlier = db
  before = outcome(() => ask(db))
  match swap {
    :flag(note, flagger_id) => {
      if flagger_id == user.id { return proof_only(true) }
      db.flags.put(key, Flag { ..flag, note, flagger_id })
      proof walks_agree(earlier.flags, db.flags, key)
    }
    :dismissal(reason) => {
      decision = db.decisions.get(key) else return proof_only(true)
      if decision.verdict is :upheld { return proof_only(true) }
      db.decisions.put(key, Decision { ..decision, words: reason })
    }
    :lifting(other) => {
      if not db.liftings.has(key) { return proof_only(true) }
      db.liftings.put(key, other)
    }
  }

  // No swap changes a flag's fate, and so none changes a page's flagged steps or its warnings.
  prove every any_key: FlagKey {
    flags.fate_of(earlier, any_key) == flags.fate_of(db, any_key)
  }

  prove every id: Text, version: Int, fate: Fate {
    identical(flags.with_fate(earlier, id, version, fate), flags.with_fate(db, id, version, fate))
  }

  prove every id: Text, version: Int, count: Size {
    identical(
      flags.flagged_steps(earlier, id, version, count),
      flags.flagged_steps(db, id, version, count),
    )
  }

  prove every id: Text, version: Int {
    if warnings.for_page(earlier, id, version) returns one {
      if warnings.for_page(db, id, version) returns other { identical(one, other) }
    }
  }

  after = outcome(() => ask(db))
  proof_only(identical(before, after))
}

type Flags = store.Table<FlagKey, Flag>

// Replacing a row doesn't change which keys a walk finds.
proof fn walks_agree(one: Flags, other: Flags, key: FlagKey) {
  require other.differs_only_at(one, key)
    and one.row(key) is not none
    and other.row(key) is not none
  claim every range: store.Range<FlagKey> {
    if range.suits_keys() { identical(one.keys_in(range), other.keys_in(range)) }
  }

  prove every range: store.Range<FlagKey> {
    if range.suits_keys() { identical(one.keys_in(range), other.keys_in(range)) }
  } by {
    same_members_sorted(one.keys_in(range), other.keys_in(range), (a, b) => a < b)
  }
}

pub fn flagged_entry(edit db: State, user: User, key: FlagKey, swap: FlagSwap, id: Text) -> IsBlind
    fails nothing {
  claim result

  is_blind_to_flag(edit db, user, key, swap, it => handbook.entry(user, it, id))
}

pub fn flagged_entries(edit db: State, user: User, key: FlagKey, swap: FlagSwap) -> IsBlind
    fails nothing {
  claim result

  is_blind_to_flag(edit db, user, key, swap, it => handbook.entries(user, it))
}

pub fn flagged_sheet(
  edit db: State,
  user: User,
  key: FlagKey,
  swap: FlagSwap,
  id: Text,
  tester_id: Text,
) -> IsBlind fails nothing {
  claim result

  spec earlier = db
  verdict = is_blind_to_flag(edit db, user, key, swap, it => trials.sheet(user, it, id, tester_id))

  // A sheet's warnings can be any version's, which `is_blind_to_flag` has no step for. The same
  // ones stand, each is placed by its flag's step and not its note, and so the whole list is the
  // same.
  prove identical(flags.standing(earlier, id), flags.standing(db, id))
  prove every other_key: FlagKey, steps: List<Step> {
    if flags.standing(db, id).has(other_key) {
      if warnings.placed(earlier, other_key, steps) returns one {
        if warnings.placed(db, other_key, steps) returns other { identical(one, other) }
      }
    }
  }

  prove every steps: List<Step> {
    if warnings.for_sheet(earlier, id, steps) returns one {
      if warnings.for_sheet(db, id, steps) returns other { identical(one, other) }
    }
  }

  verdict
}
