// The pages to pull from the paper binder: those that have passed and aren't in the handbook now.
// This is worked out from the rows, and never saved.
import unicode
import server/backend { User }
import ../share/wording { as_read }
import ./access
import ./account { name_of }
import ./handbook
import ./invariants { is_valid }
import ./progress { Passed, are_its_passes, passed_at }
import ./roles
import ./state { State }
import ./take_outs { Notice }

// Only the routine's author and the seniors get a take-out's notice.
pub type Departure = taken_out(notice: Notice?) | replaced(by: Int) | retired

// A routine's page in the handbook now, to print in place of an old one.
pub data Current { version: Int, title: Text }

// `id` is the routine's.
pub data Line {
  id: Text,
  version: Int,
  title: Text,
  passed_at: Moment,
  departure: Departure,
  current: Current?,
}

// ## What the list has to say

spec fn has_passed(db: State, id: Str, number: Int) -> Bool {
  any at: Moment { passed_at(db, id, number, at) }
}

spec fn is_current(db: State, id: Str, number: Int) -> Bool {
  db.handbook.row(id)?.version == number and db.routines.row(id)?.is_retired == false
}

spec fn is_to_pull(db: State, id: Str, number: Int) -> Bool {
  has_passed(db, id, number) and not is_current(db, id, number)
}

spec fn times_listed(lines: [Line], id: Str, number: Int) -> Int {
  lines.count(it => it.id == id and it.version == number)
}

spec fn Line.matches_its_sheet(self, db: State) -> Bool {
  db.versions.row((@id, @version))?.title == @title
    and passed_at(db, @id, @version, @passed_at)
    and every at: Moment { not passed_at(db, @id, @version, at) or at <= @passed_at }
}

spec fn Line.says_what_happened(self, db: State, user: User) -> Bool {
  take_out = db.take_outs.row((@id, @version))
  may_know = roles.is_senior(user.role) or db.routines.row(@id)?.author_id == user.id
  is_last = every later: Int { later <= @version or not has_passed(db, @id, later) }
  is_kept = db.handbook.row(@id)?.version == @version
  match @departure {
    :taken_out(some(notice)) => may_know
      and take_out is some(saved)
      and (notice.number, notice.reason, notice.at) == (@version, saved.reason, saved.at)
      and notice.senior == name_of(db, saved.senior_id)
    :taken_out(none) => if take_out is none { is_last and not is_kept } else { not may_know }
    :replaced(by) => take_out is none
      and by > @version
      and has_passed(db, @id, by)
      and every between in @version + 1..by { not has_passed(db, @id, between) }
    :retired =>
      take_out is none and is_last and is_kept and db.routines.row(@id)?.is_retired == true
  }
}

spec fn Line.names_the_current_page(self, db: State) -> Bool {
  match @current {
    some(page) => is_current(db, @id, page.version)
      and db.versions.row((@id, page.version))?.title == page.title
    none => every number: Int { not is_current(db, @id, number) }
  }
}

spec fn Line.is_true(self, db: State, user: User) -> Bool {
  @matches_its_sheet(db) and @says_what_happened(db, user) and @names_the_current_page(db)
}

// The crew is never told to pull a page that's in the handbook, nor left with one that has gone.
pub proof fn binder_ends_up_as_the_handbook(user: User, db: State, id: Text, number: Int) {
  require is_valid(db)
  claim if pages_to_pull(user, db) returns lines {
    if handbook.entries(user, db) returns entries {
      is_pulled = lines.any(it => it.id == id and it.version == number)
      is_kept = entries.any(it => it.id == id and it.version == number)
      if has_passed(db, id, number) { is_pulled != is_kept } else { not is_pulled }
    }
  }
}

// ## Making it

export query pages_to_pull(user: User, db: State) -> List<Line> {
  claim succeeds
  claim if is_valid(db) and succeeds {
    every id: Text, number: Int {
      times_listed(result, id, number) == Int(is_to_pull(db, id, number))
    }
  }

  claim if is_valid(db) and succeeds {
    every shown in result { shown.is_true(db, user) }
  }

  ids = db.routines.all().keys()
  groups = ids.map(id => lines_of(db, user, id))
  lines = groups.flat_map(it => it)
  prove every id: Text, number: Int {
    if is_valid(db) {
      times_listed(lines, id, number) == Int(is_to_pull(db, id, number))
    }
  } by {
    listed_in_one_group(groups, ids.find(id) else -1, id, number)
  }

  lines.sorted_by(it => (unicode.name_key(as_read(it.title)), -it.passed_at.ms()))
}

// This and `line` are only public for privacy.stet's proof of `pages_to_pull`.
pub fn lines_of(db: State, user: User, id: Str) -> List<Line> {
  claim every shown in result { shown.id == id }
  claim if is_valid(db) {
    every shown in result { shown.is_true(db, user) }
  }

  claim if is_valid(db) {
    every number: Int {
      times_listed(result, id, number) == Int(is_to_pull(db, id, number))
    }
  }

  passes = progress.passes_of(db, id)
  numbers = List.filled_by(progress.latest_version(db, id), index => index + 1)
  found = numbers.map(number => line(db, user, id, number, passes))
  prove every number: Int {
    if is_valid(db) {
      times_listed(found.filter_map(it => it), id, number) == Int(is_to_pull(db, id, number))
    }
  } by {
    listed_in_its_place(found, id, number)
  }

  found.filter_map(it => it)
}

pub fn line(db: State, user: User, id: Str, number: Int, passes: [Passed]) -> Line? {
  spec is_known = is_valid(db) and are_its_passes(db, id, passes)
  claim if is_known { (result is not none) == is_to_pull(db, id, number) }
  claim if result is some(shown) {
    shown.id == id and shown.version == number and (not is_known or shown.is_true(db, user))
  }

  // If it passed twice, the later sheet is the one in the binder.
  pass = try passes.filter(it => it.version == number).max_by(it => it.at)
  published = access.published(db, id)?.1.version
  if published == number { return none }

  next = passes.filter(it => it.version > number).min_by(it => it.version)
  prove every later: Int, at: Moment {
    if is_known and later > number and passed_at(db, id, later, at) {
      passes.has(Passed { version: later, at }) and next is some(first) and first.version <= later
    }
  }

  departure: Departure = if db.take_outs.has((id, number)) {
    :taken_out(
      if access.may_see_record(db, user, id) { take_outs.notice(db, id, number) } else { none }
    )
  } else if next is some(later) {
    :replaced(later.version)
  } else if db.handbook.get(id)?.version == number {
    :retired
  } else {
    :taken_out(none)  // An earlier release saved nothing about its take-outs.
  }

  Line {
    id,
    version: number,
    title: db.version_at(id, number).title,
    passed_at: pass.at,
    departure,
    current: published.map(version => Current { version, title: db.version_at(id, version).title }),
  }
}

// ## Lemmas

proof fn listed_in_its_place(found: [Line?], id: Str, number: Int) {
  require every index, it in found {
    it is not some(shown) or (shown.id == id and shown.version == index + 1)
  }

  claim times_listed(found.filter_map(it => it), id, number)
    == Int(1 <= number <= found.size and found[number - 1] is not none)

  if found.size > 0 { listed_in_its_place(found[..found.size - 1], id, number) }
}

// `place` is where the routine's own group is. It's outside the list if there's no such routine.
proof fn listed_in_one_group(groups: [List<Line>], place: Int, id: Str, number: Int) {
  require every index, group in groups {
    index == place or every shown in group { shown.id != id }
  }

  claim times_listed(groups.flat_map(it => it), id, number)
    == if 0 <= place < groups.size { times_listed(groups[place], id, number) } else { 0 }

  if groups.size > 0 {
    listed_in_one_group(groups[..groups.size - 1], place, id, number)
  }
}
