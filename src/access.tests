import calls { Edit, ExportCall, Seen }
import server/access_test { Customer }
import server/scenarios { Reply, anonymous }
import server/two_worlds
import ../share/assignment { Details }
import ../share/marks { Mark }
import ./crew { Actor, Crew, all_clear, hire, signed_in, stuck, two_steps, words }
import ./deciding
import ./flagging
import ./main { play }
import ./managing
import ./people
import ./routines
import ./supervising
import ./trials
import ./writing

// This fails if an apprentice can see or change what's another's, or use what's only for seniors.
// It finds each export by itself.
test "each route keeps users apart" with scenarios {
  set_time_limit(5m)
  access_test.run(play, set_up_users, [
    :shared("/_calls/account/join"),
    :shared("/_calls/reset/*"),
    :shared("/_calls/handbook/*"),
    :shared("/_calls/binder/pages_to_pull"),
    :shared_input("/_calls/flagging/raise", "id"),   // Anyone may flag a page of the handbook.
    :shared_reply("/_calls/history/fresh_testers"),  // It counts the other apprentices.
  ])
}

// The test above lets a `:shared` route send anything. The next five each play a scene twice,
// changing only a secret, and fail if any route then sends an outsider something different.
test "only a senior can tell what a member's email address is" with scenarios {
  set_time_limit(5m)
  two_worlds.run(play, worlds => {
    (admin, bo) = (signed_in("admin"), hire("bo").client)
    _ = worlds.secretly_either(
      owner: admin,
      outsiders: [bo, anonymous()],
      () => admin.post_call(Server.people.invite("Ann", "ann@example.com", :apprentice)),
      () => admin.post_call(Server.people.invite("Ann", "amy@example.com", :apprentice)),
    )
    expect bo.send(Server.managing.take_out_of_handbook("", 1, "A new pump")) fails e
      and e.kind is :forbidden
    expect bo.send(Server.flagging.raise("", 1, 0, "It's wrong")) fails e and e.kind is :not_found
  })
}

test "not even a senior can tell what's in a draft" with scenarios {
  set_time_limit(5m)
  two_worlds.run(play, worlds => {
    crew = Crew()
    blank = crew.ann.send(Server.writing.desk(crew.id)).wording
    passed = crew.assign("Drain", crew.ann)
    passed.pass(["Drain"], crew.bo)
    passed.hand_in(["Drain it"])
    _ = worlds.secretly(
      owner: crew.ann.client,
      outsiders: [crew.sam.client, crew.bo.client],
      () => {
        passed.save_draft(words(["Refill"]))
        crew.ann.client.post_call(Server.writing.save(crew.id, Edit.of(blank, words(two_steps))))
      },
    )
    for flagger in [crew.bo, crew.sam] { passed.flag(flagger, 1) }
    try_seniors_calls(passed)
  })
}

// These only work with arguments that agree, which two_worlds can't make up. Bo is refused each,
// and then Sam makes it. Bo ends as the author, and mustn't inherit Ann's draft.
fn try_seniors_calls(crew: Crew) {
  try_both(crew, Server.deciding.decide(crew.id, 1, 1, :upheld, "Take care"))
  try_both(crew, Server.deciding.lift(crew.id, 1, 1, "It's been put back"))
  for is_retired in [true, false] {
    try_both(crew, Server.managing.set_retired(Seen.of(crew.summary()), is_retired))
  }

  try_both(crew, Server.managing.take_out_of_handbook(crew.id, 1, "A new pump"))
  try_both(crew, Server.supervising.arrange(crew.id, Seen.of(2), crew.cy.id))
  try_both(crew, Server.supervising.call_off(crew.card(crew.cy)))
  crew.try_out(crew.cy, [:clear])
  try_both(crew, Server.supervising.send_back(crew.card(crew.cy), "Again"))
  try_both(crew, Server.supervising.set_aside(crew.card(crew.cy), "Again"))
  try_both(crew, Server.managing.reassign(Seen.of(crew.summary()), crew.bo.id))
}

fn try_both(crew: Crew, call: ExportCall<()>) {
  expect crew.bo.send(call) fails e and e.kind is :forbidden
  crew.sam.send(call)
}

test "a tester who hasn't begun can't tell what the steps say, or where others stuck"
    with scenarios {
  set_time_limit(5m)
  two_worlds.run(
    play,
    worlds => {
      crew = Crew()
      _ = worlds.secretly_either(
        owner: crew.ann.client,
        outsiders: [crew.cy.client, hire("Kit", :crew).client],
        () => write_and_try(crew, two_steps, stuck),
        () => write_and_try(crew, ["Stop the pump", "Wait"], stuck.reversed()),
      )
      crew.arrange(crew.cy)
      _ = crew.cy.send(Server.trials.sheet(crew.id, crew.cy.id))
      expect crew.flag(crew.cy, 1) fails e and e.kind is :not_found
    },
    except: ["POST /_calls/trials/begin"],
  )
}

fn write_and_try(crew: Crew, steps: [Str], marks: [Mark]) -> Reply {
  crew.hand_in(steps)
  crew.try_out(crew.bo, marks)
  crew.send_back(crew.bo, "Look again at: {steps[0]}")
  crew.carry_out(crew.bo, marks)
  crew.sam.client.post_call(Server.supervising.confirm(crew.card(crew.bo)))
}

test "a reader can't tell who flagged a step, what they said, or why that was dismissed or lifted"
    with scenarios {
  set_time_limit(5m)
  two_worlds.run(play, worlds => {
    (crew, kit, di) = (Crew(), hire("Kit", :crew), hire("Di"))
    crew.pass(two_steps, crew.bo)
    _ = worlds.secretly_either(
      owner: crew.ann.client,
      outsiders: [crew.bo.client, crew.cy.client],
      () => flag_and_decide(crew, kit, "It's blue"),
      () => flag_and_decide(crew, di, "It has rusted"),
    )

    // The tester of a revision has the sheet on which a senior is shown the flags.
    crew.hand_in(["Open the new vent", "Shut the valve"])
    crew.try_out(crew.cy, all_clear)
    for reader in [crew.bo, crew.cy] { crew.flag(reader, 1) }
  })
}

// Leaves one flag dismissed, one lifted, one with a warning and one waiting.
fn flag_and_decide(crew: Crew, flagger: Actor, secret: Str) -> Reply {
  crew.flag(flagger, 2, note: secret)
  crew.decide(1, :dismissed, text: secret)
  crew.flag(flagger, 2, note: secret)
  crew.decide(2, :upheld)
  crew.lift(2, reason: secret)
  for step in [2, 1] { crew.flag(flagger, step, note: secret) }
  crew.sam.client.post_call(Server.deciding.decide(crew.id, 1, 3, :upheld, "Take care"))
}

test "a reader can't tell who took a page out, or why" with scenarios {
  set_time_limit(5m)
  two_worlds.run(play, worlds => {
    (crew, sue, kit) = (Crew(), hire("Sue", :senior), hire("Kit", :crew))
    crew.pass(two_steps, crew.bo)
    _ = worlds.secretly_either(
      owner: crew.ann.client,
      outsiders: [crew.bo.client, kit.client],
      () => crew.sam.client.post_call(
        Server.managing.take_out_of_handbook(crew.id, 1, "A new pump")
      ),
      () => sue.client.post_call(Server.managing.take_out_of_handbook(crew.id, 1, "Wrong valve")),
    )
    expect crew.flag(kit, 1) fails e and e.kind is :not_found
  })
}

// This is called for each of two users, on one server. If the test can't make an export work, it
// prints a line to add here, and a release waits for that.
fn set_up_users(name: Str) -> Customer {
  (signed_out, admin, leaver) =
    (hire("old-{name}").client, signed_in("admin"), hire("left-{name}", :senior))
  expect signed_out.post("/_calls/sign_out", "").status() == 204
  crew = busy_crew(name)
  Customer {
    people: [crew.ann.client, crew.bo.client, crew.cy.client],
    staff: [copy admin, crew.sam.client],  // They may see every apprentice's routines.
    staff_only: only_for_seniors,
    refused: [(signed_out, "/_calls/account/me")],
    leavers: [(leaver.client, admin.new_call(Server.people.set_disabled(leaver.id, true)))],
  }
}

// Makes the calls that only work in the right order, with `name` in every text.
fn busy_crew(name: Str) -> Crew {
  (sam, ann) = (hire("senior-{name}", :senior), hire(name))
  id = sam.send(Server.routines.assign(Details { title: "Routine of {name}" }, ann.id))
  crew = Crew { sam, ann, bo: hire("bo-{name}"), cy: hire("cy-{name}"), id }
  spare = crew.assign("Spare of {name}", ann)

  // Calling it off leaves an `arrange` that the test can send again.
  spare.hand_in(["Spare step of {name}"])
  spare.arrange(crew.cy)
  spare.call_off(crew.cy)

  _ = crew.assign("Unwritten of {name}", ann)

  bos = crew.assign("Trial for {name}", crew.bo)
  bos.hand_in(["Step for {name}"])
  crew.pass(["First step of {name}", "Second step of {name}"], crew.bo)
  crew.flag(ann, 1, note: "Flag of {name}")
  crew.hand_in(["Revised step of {name}"])
  crew.arrange(crew.cy)
  crew.cy.send(Server.trials.begin(id))
  crew.cy.send(Server.trials.mark(id, 0, :needed_help("Note of {name}")))

  bos.arrange(ann)
  for is_retired in [true, false] { spare.set_retired(is_retired) }

  crew
}

const only_for_seniors: List<Text> = [
  "/_calls/people/*",
  "/_calls/apprentices/*",
  "/_calls/routines/assign",
  "/_calls/deciding/*",
  "/_calls/managing/*",
  "/_calls/supervising/*",
]
