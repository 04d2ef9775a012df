import test_tabs { css }
import server/scenarios { anonymous, kill, start, wait }
import ./crew { hire, with_crew }
import ./main { play }
import ./people

with scenarios

test "a new server has no routines, and a visitor can't ask for them" with test_tabs {
  play(() => {
    tab = hire("Sam", :senior).open_tab("/routines")
    expect tab.is_visible("No routines have been assigned yet.")
    tab.click("Assign a routine")
    expect tab.is_visible("Invite an apprentice")
    expect anonymous().send(Server.routines.list()) fails e and e.kind is :signed_out
  })
}

test "a senior assigns a routine, but not for a day that has passed" with test_tabs {
  with_crew(crew => {
    tab = crew.sam.open_tab("/routines")
    tab.click("Assign a routine")
    tab.type("Name of the routine", "Thaw a service line")
    tab.type("Part of the system", "Freeze-ups and outages")
    tab.type("Who will write it", "Cy")
    tab.type("First version due", "2027-02-28")
    tab.click("Assign")
    expect tab.is_visible("That date has already passed.")
    tab.type("First version due", "2027-03-01")
    tab.click("Assign")

    tab.visit("/routines")
    expect tab.texts(css("tbody tr")) == [
      "Bleed the loop Circulation loops Ann Being written –",
      "Thaw a service line Freeze-ups and outages Cy Being written Due Mar 1, 2027 –",
    ]
  })
}

test "a routine is overdue once its day has ended in the village, until it's handed in" {
  with_crew(crew => {
    bos = crew.assign("Test the chlorine", crew.bo, due: time.Date.parse("2027-03-01"))
    wait(23h)
    expect not crew.bo.send(Server.routines.list())[0].is_overdue
    wait(1h)
    expect crew.bo.send(Server.routines.list())[0].is_overdue
    bos.hand_in(["Fill the vial"])
    expect not crew.bo.send(Server.routines.list())[0].is_overdue
  })
}

test "only a senior assigns, only to an active apprentice, and under a new name" {
  with_crew(crew => {
    details = Details { title: "Test the chlorine" }
    expect crew.bo.send(Server.routines.assign(details, crew.bo.id)) fails e
      and e.kind is :forbidden
    crew.set_disabled(crew.cy, true)
    for author_id in [crew.sam.id, crew.cy.id, hire("Kit", :crew).id, ""] {
      expect crew.sam.refusal(Server.routines.assign(details, author_id))
        == "Choose one of the apprentices."
    }

    again = Server.routines.assign(Details { title: " bleed the LOOP " }, crew.bo.id)
    expect crew.sam.refusal(again) == "Another routine already has that name."
  })
}

test "a name with a doubled space is the same name" {
  with_crew(crew => {
    twin = Server.routines.assign(Details { title: "Bleed  the loop" }, crew.bo.id)
    expect crew.sam.refusal(twin) == "Another routine already has that name."
  })
}

test "an apprentice's list has only their own routines" {
  with_crew(crew => {
    expect crew.ann.send(Server.routines.list()).map(it => it.title) == ["Bleed the loop"]
    expect crew.bo.send(Server.routines.list()).is_empty()
  })
}

test "a routine is assigned once, even if it's sent again after a restart" {
  with_crew(crew => {
    same_call = crew.sam.client.with_header("idempotency-key", "k1")
    assigning = Server.routines.assign(Details { title: "Test the chlorine" }, crew.bo.id)
    id = same_call.send(assigning)
    kill()
    start([])
    expect same_call.send(assigning) == id
    expect crew.bo.send(Server.routines.list()).size == 1
  })
}

test "a routine still names its author once their invitation is withdrawn" {
  play(() => {
    sam = hire("Sam", :senior)
    sam.send(Server.people.invite("Di", "di@example.com", :apprentice))
    di_id = sam.send(Server.apprentices.list())[0].id
    _ = sam.send(Server.routines.assign(Details { title: "Test the chlorine" }, di_id))
    sam.send(Server.people.withdraw(di_id))
    expect sam.send(Server.routines.list())[0].author == "Di"
  })
}
