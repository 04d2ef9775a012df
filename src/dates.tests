// Every date and time is Alaska's, whatever the device is set to.
import test_tabs { BrowserTab, css, open_blank_tab }
import time
import server/scenarios { wait }
import ./crew { Actor, Crew, signed_in, two_steps, with_crew }
import ./screens { pull_lines }

with scenarios, test_tabs

const zones: [Str] = ["America/Anchorage", "UTC", "Asia/Tokyo"]

fn open_in(zone: Str, reader: Actor) -> BrowserTab {
  open_blank_tab(browser: zone).set_time_zone(zone)
  reader.client.open_tab("/", browser: zone)
}

// Their sessions may not last that long, so they sign in again.
fn wait_until(crew: Crew, moment: Str) -> Crew {
  wait((time.parse(moment) else panic("it's written by hand")) - Clock.now())
  Crew {
    ..crew,
    sam: Actor { ..crew.sam, client: signed_in("Sam") },
    ann: Actor { ..crew.ann, client: signed_in("Ann") },
    bo: Actor { ..crew.bo, client: signed_in("Bo") },
  }
}

fn pass_at(crew: Crew, moment: Str) -> Crew {
  later = wait_until(crew, moment)
  later.pass(two_steps, later.bo)
  later
}

fn seal(date: Str) -> Text {
  "Written by Ann. Bo followed it without help, and Sam confirmed that on {date}, 2027."
}

fn seals(tab: BrowserTab, page: Str) -> List<Text> {
  tab.visit("/handbook/{page}")
  tab.texts(css(".seal"))
}

test "a page and its line on Pages to pull have Alaska's date, in winter and in summer" {
  set_time_limit(2m)
  with_crew(crew => {
    id = crew.assign("Drain", crew.ann, area: :other).id
    summer = pass_at(Crew { ..pass_at(crew, "2027-03-02T03:00:00Z"), id }, "2027-07-02T08:30:00Z")
    winter = Crew { ..summer, id: crew.id }
    tabs = zones.map(zone => open_in(zone, summer.bo))
    for tab in tabs {
      expect seals(tab, winter.id) == [seal("Mar 1")] and seals(tab, summer.id) == [seal("Jul 2")]
      expect seals(tab, "all") == [seal("Mar 1"), seal("Jul 2")]
    }

    for routine in [winter, summer] { routine.set_retired(true) }
    for tab in tabs {
      tab.visit("/handbook/pull")
      expect pull_lines(tab) == [
        "Bleed the loop Version 1, confirmed on Mar 1, 2027 Retired",
        "Drain Version 1, confirmed on Jul 2, 2027 Retired",
      ]
    }
  })
}
