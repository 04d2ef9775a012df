// What happens when people act at once, and when the server fails.
import calls { Seen }
import tasks
import server/scenarios
import ../share/stage { Stage }
import ./agenda
import ./crew { Actor, all_clear, hire, signed_in, stuck, two_steps, with_crew, with_page, words }
import ./deciding
import ./flagging
import ./handbook
import ./history
import ./managing
import ./people
import ./supervising
import ./trials
import ./writing

with scenarios

test "of two seniors who arrange a trial at once, one succeeds" {
  with_crew(crew => {
    (seniors, testers) = ([crew.sam, hire("Sue", :senior)], [crew.bo, crew.cy])
    crew.hand_in(two_steps)
    simulate(only: [], () => {
      refusals = tasks.map_index(
        2,
        i => seniors[i].refusal(Server.supervising.arrange(crew.id, Seen.of(1), testers[i].id)),
      )
      expect refusals.sorted() == ["", "This routine is already in a trial."]
    })
  })
}

test "a trial that's arranged as a revision arrives is of the words that the senior saw" {
  with_crew(crew => {
    crew.hand_in(two_steps)
    crew.save_draft(words(["Something else"]))
    proposal = Seen.of(crew.ann.send(Server.writing.review(crew.id)).proposal)
    simulate(only: [], () => {
      refusals = tasks.map_index(2, i => match i {
        0 => crew.sam.refusal(Server.supervising.arrange(crew.id, Seen.of(1), crew.bo.id))
        else => crew.ann.refusal(Server.writing.hand_in(proposal, ""))
      })

      expect refusals.count(it => it == "") == 1
      record = crew.sam.send(Server.history.record(crew.id))
      expect record.versions.map(it => it.reports.size)
        == if refusals[0] == "" { [1] } else { [0, 0] }
    })
  })
}

test "if one senior confirms as another sets aside, the handbook follows the first" {
  with_crew(crew => {
    sue = hire("Sue", :senior)
    crew.hand_in(two_steps)
    crew.try_out(crew.bo, all_clear)
    card = crew.card(crew.bo)
    simulate(only: [], () => {
      refusals = tasks.map_index(2, i => match i {
        0 => crew.sam.refusal(Server.supervising.confirm(card))
        else => sue.refusal(Server.supervising.set_aside(card, "Nobody watched."))
      })

      expect refusals.count(it => it == "") == 1
      expect sue.send(Server.handbook.entries()).is_empty() == (refusals[1] == "")
    })
  })
}

test "of two seniors who send marks back at once, the sheet has the one who did" {
  with_crew(crew => {
    (seniors, names) = ([crew.sam, hire("Sue", :senior)], ["Sam", "Sue"])
    crew.hand_in(two_steps)
    crew.try_out(crew.bo, stuck)
    card = crew.card(crew.bo)
    simulate(only: [], () => {
      refusals =
        tasks.map_index(2, i => seniors[i].refusal(Server.supervising.send_back(card, names[i])))
      expect refusals.count(it => it == "") == 1
      name: Text = names[refusals.find("") else panic("both were refused")]
      sheet = crew.bo.send(Server.trials.sheet(crew.id, crew.bo.id))
      expect sheet.send_backs.map(it => (it.senior, it.reason, it.marks)) == [(name, name, stuck)]
    })
  })
}

test "a routine isn't retired, or given to its tester, as a trial is arranged" {
  with_crew(crew => {
    crew.hand_in(two_steps)
    seen = Seen.of(crew.summary())
    at_once = [
      Server.supervising.arrange(crew.id, Seen.of(1), crew.bo.id),
      Server.managing.set_retired(seen, true),
      Server.managing.reassign(seen, crew.bo.id),
    ]
    simulate(only: [], () => {
      refusals = tasks.map(at_once, call => crew.sam.refusal(call))
      first = refusals.find("") else panic("all three were refused")
      expect refusals.count(it => it == "") == 1
      expect (crew.stage(), crew.summary().author)
        == [(Stage.in_trial, Text("Ann")), (:retired, "Ann"), (:needs_tester, "Bo")][first]
    })
  })
}

test "a take-out as the next version passes either stops that or is refused" {
  with_crew(crew => {
    crew.pass(two_steps, crew.bo)
    crew.hand_in(["Open the new vent", "Shut the valve"])
    crew.try_out(crew.cy, all_clear)
    at_once = [
      Server.supervising.confirm(crew.card(crew.cy)),
      Server.managing.take_out_of_handbook(crew.id, 1, "A new pump"),
    ]
    simulate(only: [], () => {
      refusals = tasks.map(at_once, call => crew.sam.refusal(call))
      expect refusals.count(it => it == "") == 1
      if refusals[1] == "" {
        expect crew.bo.send(Server.handbook.entries()).is_empty()
        crew.confirm(crew.cy)
      }

      expect crew.bo.send(Server.handbook.entry(crew.id)).version == 2
    })
  })
}

test "of two seniors who take a version out at once, the record has the one who did" {
  with_crew(crew => {
    (seniors, names) = ([crew.sam, hire("Sue", :senior)], ["Sam", "Sue"])
    crew.pass(two_steps, crew.bo)
    simulate(only: [], () => {
      refusals = tasks.map_index(
        2,
        i => seniors[i].refusal(
          Server.managing.take_out_of_handbook(crew.id, 1, "Says {names[i]}")
        ),
      )
      expect refusals.sorted() == ["", "That version is no longer in the handbook."]
      name = names[refusals.find("") else panic("both were refused")]
      notice = crew.ann.send(Server.history.record(crew.id)).versions[0].take_out
      expect notice?.senior == name and notice?.reason == "Says {name}"
    })
  })
}

test "a tester who is promoted as they begin is let in or told why not" {
  with_crew(crew => {
    admin = signed_in("admin")
    crew.hand_in(two_steps)
    crew.arrange(crew.bo)
    simulate(only: [], () => {
      refusals = tasks.map_index(2, i => match i {
        0 => crew.bo.refusal(Server.trials.begin(crew.id))
        else => Actor { client: admin, id: "" }.refusal(Server.people.set_role(crew.bo.id, :senior))
      })

      expect refusals[1] == ""
      expect refusals[0] == "" or refusals[0].starts_with("Only an apprentice")
      expect (crew.card(crew.bo).value.status is :under_way) == (refusals[0] == "")
    })
  })
}

test "a confirmation and its pass are saved together, even if the server or its disk fails" {
  with_crew(crew => {
    crew.hand_in(two_steps)
    crew.try_out(crew.bo, all_clear)
    confirming = Server.supervising.confirm(crew.card(crew.bo))
    same_call = crew.sam.client.with_header("idempotency-key", "confirm")
    _ = simulate(() => same_call.post_call(confirming))
    is_confirmed = crew.card(crew.bo).value.status is :confirmed
    expect crew.cy.send(Server.handbook.entries()).is_empty() != is_confirmed
    same_call.send(confirming)
    expect crew.stage() is :passed
  })
}

// ## Flags

test "people who flag a step at once each get one flag, even from two devices" {
  with_page((crew, kit) => {
    simulate(only: [], () => {
      refusals = tasks.map(
        [kit, crew.cy, kit],
        it => it.refusal(Server.flagging.raise(crew.id, 1, 1, "It's blue")),
      )
      expect refusals.count(it => it == "") == 2
      flags = crew.sam.send(Server.history.record(crew.id)).versions[0].flags
      expect flags.map(it => it.flagger).sorted() == ["Cy", "Kit"]
    })
  })
}

test "of two seniors who decide a flag at once, the record has the one who did" {
  with_page((crew, kit) => {
    (seniors, names) = ([crew.sam, hire("Sue", :senior)], ["Sam", "Sue"])
    crew.flag(kit, 2)
    simulate(only: [], () => {
      refusals = tasks.map_index(
        2,
        i => seniors[i].refusal(
          Server.deciding.decide(crew.id, 1, 1, if i == 0 { :upheld } else { :dismissed }, names[i])
        ),
      )
      expect refusals.sorted() == ["", "That flag has already been decided."]
      name = names[refusals.find("") else panic("both were refused")]
      flag = kit.send(Server.agenda.own_flags())[0].report
      expect flag.decision?.senior == name and flag.decision?.words == name
      expect flag.fate == if name == "Sam" { :standing } else { :dismissed }
    })
  })
}

test "a flag that's raised as the next version passes either stops that or is refused" {
  with_page((crew, kit) => {
    crew.hand_in(two_steps)
    crew.try_out(crew.cy, all_clear)
    card = crew.card(crew.cy)
    simulate(only: [], () => {
      refusals = tasks.map_index(2, i => match i {
        0 => kit.refusal(Server.flagging.raise(crew.id, 1, 1, "It's blue"))
        else => crew.sam.refusal(Server.supervising.confirm(card, Seen.of(0)))
      })

      expect refusals.count(it => it == "") == 1
      entry = kit.send(Server.handbook.entry(crew.id))
      expect (entry.version, entry.flagged_steps)
        == if refusals[0] == "" { (1, [1]) } else { (2, []) }
    })
  })
}

test "a flag that's sent again after the server or its disk fails is saved once" {
  with_page((crew, kit) => {
    raising = Server.flagging.raise(crew.id, 1, 1, "It's blue")
    same_call = kit.client.with_header("idempotency-key", "flag")
    _ = simulate(() => same_call.post_call(raising))
    same_call.send(raising)
    expect kit.send(Server.agenda.own_flags()).size == 1
  })
}
