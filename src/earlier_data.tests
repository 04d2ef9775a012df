// Starting on data that the built server of commit 0a3575e saved, before take-outs and send-backs
// were kept. Sam assigned four routines to Ann:
// - "Taken out": version 1 passed by Bo's trial, and Sam took it out.
// - "Being tried again": the same, and then Cy began a trial of it.
// - "Sent back": Bo handed in step 2 as needing help, and Sam sent that back.
// - "Much revised": it has 52 versions, and the last passed by Bo's trial.
import gzip
import test_tabs { css }
import server/scenarios { TestClient, anonymous, checkpoint }
import ./crew { Actor, Crew, address_of, all_clear, id_of, mailed_code, signed_in, stuck, words }
import ./handbook
import ./history
import ./main { play_on }
import ./reset
import ./routines
import ./screens { ask_sam, open_pages_to_pull, pull_lines, question, will_pass }
import ./trials
import ./writing

with scenarios

const journal: [u8] = embed "../test/earlier_journal.gz"

// A scene hashes passwords more cheaply than a built server does, so they choose theirs again.
fn returning(name: Str) -> TestClient {
  since = checkpoint()
  anonymous().send(Server.reset.send_link(address_of(name)))
  anonymous().send(Server.reset.set_password(mailed_code(name, since), "a-password"))
  signed_in(name)
}

fn with_earlier(title: Str, scene: fn(Crew)) { with_journal(journal, title, scene) }

fn with_journal(saved: [u8], title: Str, scene: fn(Crew)) {
  play_on([("data/state.1", gzip.decompress(saved))], () => {
    admin = returning("admin")
    [sam, ann, bo, cy] = ["Sam", "Ann", "Bo", "Cy"].map(name => Actor {
      client: returning(name),
      id: id_of(admin, name),
    }) else panic("there are four")

    found = sam.send(Server.routines.list()).first_where(it => it.title == title)
    scene(Crew { sam, ann, bo, cy, id: found?.id else panic("not listed") })
  })
}

test "earlier data opens, with every version, trial and pass" {
  with_earlier("Much revised", crew => {
    counts = crew.sam.send(Server.routines.list()).map(summary => {
      versions = crew.sam.send(Server.history.record(summary.id)).versions
      "{summary.title}: {versions.size} {versions.sum(it => it.reports.size)}"
    })

    expect counts
      == ["Taken out: 1 1", "Being tried again: 1 2", "Sent back: 1 1", "Much revised: 52 1"]
    expect crew.cy.send(Server.handbook.entries()).map(it => (it.id, it.version)) == [(crew.id, 52)]
  })
}

test "a version that was taken out earlier gets no new trial, and shows no reason" {
  with_earlier("Taken out", crew => {
    record = crew.sam.send(Server.history.record(crew.id))
    expect not record.may_arrange and record.versions[0].take_out is none
    expect crew.ann.send(Server.writing.desk(crew.id)).take_outs.is_empty()
    expect crew.arrange(crew.cy) fails e and e.message.contains("taken out of the handbook")
  })
}

test "a senior is told of an earlier take-out before that version or its revision passes"
    with test_tabs {
  title = each("Taken out", "Being tried again")
  with_earlier(title, crew => {
    if title == "Taken out" {
      crew.hand_in(["Open the new vent", "Shut the valve"])
      crew.arrange(crew.cy)
    }

    crew.carry_out(crew.cy, all_clear)
    sam = ask_sam(crew, crew.cy)
    expect question(sam)
      == "Version 1 was taken out of the handbook. Check that this version doesn't have the same mistake. {will_pass}"
    sam.click("Yes, confirm")
    expect crew.stage() is :passed
  })
}

test "a trial of one that had begun may finish, and is its last" {
  with_earlier("Being tried again", crew => {
    marks = each(all_clear, stuck)
    crew.carry_out(crew.cy, marks)
    crew.confirm(crew.cy)
    expect crew.bo.send(Server.handbook.entries()).any(it => it.id == crew.id)
      == (marks == all_clear)
    expect not crew.sam.send(Server.history.record(crew.id)).may_arrange
  })
}

test "a version that passes again can be taken out again, now with a reason" {
  with_earlier("Being tried again", crew => {
    crew.carry_out(crew.cy, all_clear)
    crew.confirm(crew.cy)
    crew.take_out(1, "Still wrong")
    record = crew.sam.send(Server.history.record(crew.id))
    expect record.versions[0].take_out?.reason == "Still wrong"
  })
}

// The lines of Sam's pages to pull that have this title.
fn to_pull(crew: Crew, title: Str) -> List<Text> {
  pull_lines(open_pages_to_pull(crew.sam)).filter(line => line.starts_with(title))
}

test "an earlier take-out is listed as that, even while retired, until a later version passes"
    with test_tabs {
  with_earlier("Taken out", crew => {
    page = "Taken out Version 1, confirmed on Jan 8, 2027"
    for is_retired in [true, false] {
      crew.set_retired(is_retired)
      expect to_pull(crew, "Taken out") == ["{page} Taken out"]
    }

    crew.pass_next(crew.cy)
    expect to_pull(crew, "Taken out")
      == ["{page} Replaced by version 2 Print in its place: Taken out, version 2"]
  })
}

test "a version that passes again leaves the pages to pull, and comes back once, with its new date"
    with test_tabs {
  title = "Being tried again"
  with_earlier(title, crew => {
    expect to_pull(crew, title) == ["{title} Version 1, confirmed on Jan 8, 2027 Taken out"]
    crew.carry_out(crew.cy, all_clear)
    crew.confirm(crew.cy)
    expect to_pull(crew, title).is_empty()
    crew.set_retired(true)
    expect to_pull(crew, title) == ["{title} Version 1, confirmed on Mar 1, 2027 Retired"]
  })
}

test "a version that's over the limit is listed once it leaves" with test_tabs {
  with_earlier("Much revised", crew => {
    crew.set_retired(true)
    expect to_pull(crew, "Much") == ["Much revised Version 52, confirmed on Jan 8, 2027 Retired"]
  })
}

test "a trial that was sent back earlier goes on, and keeps its later send-backs" {
  with_earlier("Sent back", crew => {
    sheet = crew.bo.send(Server.trials.sheet(crew.id, crew.bo.id))
    expect sheet.report.senior_note == "Look again" and sheet.send_backs.is_empty()
    crew.carry_out(crew.bo, stuck)
    crew.send_back(crew.bo, "Once more")
    expect crew.bo.send(Server.trials.sheet(crew.id, crew.bo.id)).send_backs.map(it => it.reason)
      == ["Once more"]
  })
}

test "a routine that's over the limit on versions gets no more, and can be assigned anew"
    with test_tabs {
  with_earlier("Much revised", crew => {
    crew.save_draft(words(["Wording 53"]))
    ann = crew.ann.open_tab("/routines/{crew.id}/review")
    expect ann.has_text(css("form"), "A routine can have up to 50 versions.")
    expect ann.is_disabled("Hand in version 53") and ann.is_visible("Wording 53")

    crew.set_retired(true)
    anew = crew.assign("Much revised", crew.ann)
    anew.pass(["Wording 53"], crew.bo)
    expect crew.cy.send(Server.handbook.entries()).map(it => (it.id, it.version)) == [(anew.id, 1)]
  })
}

// ## Before flags
// The built server of commit bf88282 saved this. Version 1 of each routine passed by Bo's trial:
// - "In the handbook": Sam sent Bo's marks back once.
// - "Taken out": Sam then took it out.

const before_flags: [u8] = embed "../test/journal_before_flags.gz"

test "data from before flags opens, with its pass, its take-out and its send-back" with test_tabs {
  with_journal(before_flags, "In the handbook", crew => {
    summaries = crew.sam.send(Server.routines.list())
    expect summaries.map(it => "{it.title}: {it.stage.label}")
      == ["In the handbook: Passed", "Taken out: Needs revising"]

    tab = crew.ann.open_tab("/routines/{summaries[1].id}")
    expect tab.texts(css(".take-out"))
      == ["Sam took version 1 out of the handbook on Jan 8, 2027, 9:45 PM: A new pump"]
    tab.visit("/trials/{crew.id}/{crew.bo.id}")
    expect tab.texts(css(".send-backs li p")) == [
      "Sam sent these marks back on Jan 8, 2027, 9:45 PM: Look again",
      "Step 2 needed help: Which valve?",
    ]
    tab.visit("/handbook/{crew.id}")
    expect tab.texts(css(".step-text")) == ["Open the vent", "Shut the red valve", "Read the gauge"]
    expect tab.count(css(".flagged")) == 0
    crew.flag(crew.cy, 2)
    tab.reload()
    expect tab.texts(css(".step:has(.flagged) .step-number")) == ["2"]
  })
}

// ## Before the pages to pull
// The built server of commit a58ec10 saved this. Version 1 of each routine passed by Bo's trial,
// and the routine's title says what then became of it.

const before_pulls: [u8] = embed "../test/journal_before_pulls.gz"

test "pages that left before there was a list are on it as soon as the server starts"
    with test_tabs {
  with_journal(before_pulls, "Replaced", crew => {
    expect pull_lines(open_pages_to_pull(crew.sam)) == [
      "Replaced Version 1, confirmed on Jan 8, 2027 Replaced by version 2 Print in its place: Replaced, version 2",
      "Retired Version 1, confirmed on Jan 8, 2027 Retired",
      "Taken out Version 1, confirmed on Jan 8, 2027 Taken out Sam took version 1 out of the handbook on Jan 8, 2027, 11:30 PM: A new pump",
    ]
  })
}
