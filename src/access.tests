import server/access_test { Customer }
import server/scenarios { anonymous }
import server/two_worlds
import ../share/assignment { Details }
import ./account { joined, signed_in }
import ./crew { Crew, hire }
import ./main { play }
import ./people { invited }
import ./routines
import ./trials

// This fails if a user can see or change what's another's, or use what's only for staff. It finds
// each export by itself, so keep it when you replace the example. If the app is meant to share
// something, list that here.
test "each route keeps users apart" with scenarios {
  set_time_limit(5m)
  access_test.run(play, set_up_users, [
    :shared("/_calls/account/join"),
    :shared("/_calls/reset/*"),
    :shared("/_calls/handbook/*"),
    :shared_reply("/_calls/history/fresh_testers"),  // It counts the other apprentices.
  ])
}

// The test above lets a `:shared` route send anything. This one plays a scene twice, changing only
// a secret, and fails if any route then sends an outsider something different. Copy it for each
// thing that your app hides, such as a private title or a bid.
test "only a senior can tell what a member's email address is" with scenarios {
  set_time_limit(5m)
  two_worlds.run(play, worlds => {
    (admin, (bo, _)) = (signed_in("admin"), invited("bo"))
    _ = worlds.secretly_either(
      owner: admin,
      outsiders: [bo, anonymous()],
      () => admin.post_call(Server.people.invite("Ann", "ann@example.com", :apprentice)),
      () => admin.post_call(Server.people.invite("Ann", "amy@example.com", :apprentice)),
    )
  })
}

// This is called for each of two users, on one server. If the test can't make an export work, it
// prints a line to add here, and a release waits for that.
fn set_up_users(name: Str) -> Customer {
  (signed_out, admin, leaver) =
    (joined("old-{name}"), signed_in("admin"), hire("left-{name}", :senior))
  expect signed_out.post("/_calls/sign_out", "").status() == 204
  crew = busy_crew(name)
  Customer {
    people: [crew.ann.client, crew.bo.client, crew.cy.client],
    staff: [copy admin, crew.sam.client],  // They may see every apprentice's routines.
    staff_only: only_for_seniors,
    refused: [(signed_out, "/_calls/account/me")],
    leavers: [(leaver.client, admin.new_call(Server.people.set_disabled(leaver.id, true)))],
  }
}

// Makes the calls that only work in the right order, with `name` in every text.
fn busy_crew(name: Str) -> Crew {
  (sam, ann) = (hire("senior-{name}", :senior), hire(name))
  id = sam.send(Server.routines.assign(Details { title: "Routine of {name}" }, ann.id))
  crew = Crew { sam, ann, bo: hire("bo-{name}"), cy: hire("cy-{name}"), id }
  crew.hand_in(["First step of {name}", "Second step of {name}"])
  crew.run_trial(crew.bo, [:clear, :needed_help("Note of {name}")])
  crew.arrange(crew.cy)
  crew.cy.send(Server.trials.begin(id))
  crew
}

const only_for_seniors: List<Text> = [
  "/_calls/people/*",
  "/_calls/apprentices/*",
  "/_calls/routines/assign",
  "/_calls/managing/*",
  "/_calls/supervising/*",
]
