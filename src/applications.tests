import random
import test_tabs { css }
import server/scenarios { TestClient, becomes_true }
import ./account { joined, signed_in }
import ./main { play }
import ./parishes { rename }

// A treasurer in a scene, with their own id and their parish's.
pub data Player { client: TestClient, id: Text, parish_id: Text }

// Has someone join and apply, and the secretary let them in.
pub fn treasurer(secretary: TestClient, name: Str, parish_name: Name, band: Band) -> Player {
  client = joined(name)
  client.send(Server.applications.apply(parish_name, band, "01603 496000"))
  applicant = newest_applicant(secretary)
  secretary.send(Server.applications.let_in(Seen.of(applicant)))
  parish_id = client.send(Server.account.me()).parish_id else panic("they were let in")
  Player { client, id: applicant.id, parish_id }
}

fn newest_applicant(secretary: TestClient) -> Applicant {
  copy secretary.send(Server.applications.waiting()).last() else panic("nobody is waiting")
}

test "a newcomer applies for a new parish, and is taken in once the secretary agrees"
    with scenarios, test_tabs {
  play(() => {
    ann = joined("ann").open_tab("/")
    ann.type("Whose books do you keep?", "St Mary")
    ann.click("Medium")
    ann.click("Ask to join")
    expect ann.is_visible("You've asked to join as the treasurer of St Mary.")

    office = signed_in("admin").open_tab("/treasurers")
    expect office.is_visible("ann@example.com · This adds a new parish.")
    office.click("Let in ann")
    expect becomes_true(15s, () => ann.address() == "/")
    office.visit("/parishes")
    expect office.has_text(css("tbody tr"), "St Mary")
      and office.has_text(css("tbody tr"), "Medium")
  })
}

test "a newcomer picks a listed parish, and is told if they're turned down"
    with scenarios, test_tabs {
  play(() => {
    admin = signed_in("admin")
    _ = admin.send(Server.parishes.add("St Mary", :large))
    ann = joined("ann").open_tab("/")
    ann.type("Whose books do you keep?", "mar")
    ann.click(css("[role=option]", text: "St Mary"))
    expect not ann.is_visible("How large is it?")
    ann.click("Ask to join")

    office = admin.open_tab("/treasurers")
    expect office.texts(css(".applicants .band")) == ["Large"]
    expect office.texts(css("nav .count")) == ["1"]
    office.click("Turn down ann")
    expect office.count(css("nav .count")) == 0
    expect becomes_true(15s, () => ann.has_text(css("main"), "The secretary didn't let you in"))
  })
}

test "a second treasurer joins the same parish, which keeps its band" with scenarios {
  play(() => {
    admin = signed_in("admin")
    ann = treasurer(admin, "ann", "St Mary", :large)
    joined("bo").send(Server.applications.apply("st. mary", :small, ""))
    bo = newest_applicant(admin)
    expect bo.band == :large and bo.serving == some(["ann"])
    admin.send(Server.applications.let_in(Seen.of(bo)))
    expect signed_in("bo").send(Server.account.me()).parish_id == ann.parish_id
    expect ann.client.send(Server.applications.apply("St Peter", :small, "")) fails e
      and e.message == "You've already been let in as a treasurer."
  })
}

test "an application is answered once, by a secretary, and only as they saw it" with scenarios {
  play(() => {
    (admin, ann) = (signed_in("admin"), joined("ann"))
    ann.send(Server.applications.apply("St Mary", :small, ""))
    first = Seen.of(newest_applicant(admin))
    expect ann.send(Server.applications.let_in(first)) fails e and e.kind is :forbidden

    ann.send(Server.applications.apply("The Cathedral", :largest, ""))
    expect admin.send(Server.applications.let_in(first)) fails e and e.code == "changed_elsewhere"

    second = Seen.of(newest_applicant(admin))
    admin.send(Server.applications.turn_down(second))
    expect admin.send(Server.applications.let_in(second)) fails e
      and e.message == "That application has already been answered."
    expect ann.send(Server.applications.joining()).application?.is_turned_down == true
  })
}

test "a parish isn't listed twice because of how a phone typed its name" with scenarios {
  play(() => {
    admin = signed_in("admin")
    ann = treasurer(admin, "ann", "St Mary's", :small)
    typed: Text = each("St Mary’s", "St\u{a0}Mary's", "St Mary's\u{200e}")
    expect treasurer(admin, "bo", typed, :small).parish_id == ann.parish_id
  })
}

test "nobody applies for a closed parish, or is let in while it's closed" with scenarios {
  play(() => {
    (admin, flo) = (signed_in("admin"), joined("Flo"))
    dale = treasurer(admin, "Di", "Dale", :small).parish_id
    admin.send(Server.parishes.set_closed(admin.send(Server.parishes.add("Fen", :small)), true))
    expect flo.send(Server.applications.apply("fen", :small, "")) fails e
      and e.message == "Fen has closed."
    expect admin.send(Server.applications.waiting()).is_empty()

    flo.send(Server.applications.apply("Dale", :small, ""))
    admin.send(Server.parishes.set_closed(dale, true))
    letting_in = Server.applications.let_in(Seen.of(newest_applicant(admin)))
    expect admin.send(letting_in) fails e and e.message == "Dale has closed."
    expect flo.send(Server.account.me()).parish_id is none

    admin.send(Server.parishes.set_closed(dale, false))
    admin.send(letting_in)
    expect flo.send(Server.account.me()).parish_id == dale
  })
}

test "both screens say that a parish has closed, and its applicant can choose another"
    with scenarios, test_tabs {
  play(() => {
    (admin, flo) = (signed_in("admin"), joined("Flo"))
    fen = admin.send(Server.parishes.add("Fen", :small))
    flo.send(Server.applications.apply("Fen", :small, ""))
    admin.send(Server.parishes.set_closed(fen, true))
    _ = admin.send(Server.parishes.add("Dale", :small))
    office = admin.open_tab("/treasurers")
    office.click("Let in Flo")
    expect office.has_text(css("body"), "Fen has closed.")

    tab = flo.open_tab("/")
    tab.click("Change my application")
    tab.type("Whose books do you keep?", "Fen")
    tab.click("Small")
    tab.click("Ask to join")
    expect tab.is_visible("Fen has closed.")
    tab.type("Whose books do you keep?", "Dale")
    tab.click(css("[role=option]", text: "Dale"))
    tab.click("Ask to join")
    expect tab.is_visible("You've asked to join as the treasurer of Dale.")
  })
}

test "an application follows its parish through a change of name" with scenarios {
  play(() => {
    (admin, bo) = (signed_in("admin"), joined("bo"))
    ann = treasurer(admin, "ann", "Dale", :large)
    bo.send(Server.applications.apply("Dale", :small, ""))  // The form sends no band for it.
    rename(admin, ann.parish_id, "Dale with Fell")

    waiting = newest_applicant(admin)
    expect (waiting.parish_name, waiting.band) == ("Dale with Fell", :large)
    expect bo.send(Server.applications.joining()).application?.parish_name == "Dale with Fell"
    admin.send(Server.applications.let_in(Seen.of(waiting)))
    expect bo.send(Server.account.me()).parish_id == ann.parish_id
  })
}

// `meant` is the parish that has had that name since they applied, once there has been one.
data Newcomer { client: TestClient, typed: Name, meant: Text? }

test "everyone is let in to the parish that they meant, however the list changes" (seed: u64)
    with scenarios {
  set_time_limit(2m)
  play(() => {
    admin = signed_in("admin")
    names: List<Name> = ["Ash", "Box"]
    var rng = random.new(seed), listed = Map<Text, Text>(), queue = List<Newcomer>()
    for at in 0..50 {
      name = names[rng.below(names.size)]

      // The last steps let in whoever is left.
      match if at < 40 { rng.below(4) } else { 3 } {
        0 => {
          client = joined("user{at}")
          client.send(Server.applications.apply(name, :small, ""))
          queue.push(Newcomer { client, typed: name, meant: listed.get(name) })
        }
        1 if not listed.has(name) => {
          id = admin.send(Server.parishes.add(name, :small))
          note_listing(edit listed, edit queue, name, id)
        }
        2 if listed.swap_remove(name) is some(id) => rename(admin, id, "{name} {at}")
        3 if queue.pop() is some(newest) => {
          admin.send(Server.applications.let_in(Seen.of(newest_applicant(admin))))
          id = newest.client.send(Server.account.me()).parish_id else panic("they were let in")
          if newest.meant is some(meant) {
            expect id == meant
          } else {
            expect admin.send(Server.parishes.one(id)).details.name == newest.typed
            note_listing(edit listed, edit queue, newest.typed, id)
          }
        }
        else => {}
      }
    }
  })
}

fn note_listing(edit listed: Map<Text, Text>, edit queue: List<Newcomer>, name: Str, id: Str) {
  listed[name] = id
  for edit waiting in queue {
    if waiting.meant is none and waiting.typed == name { waiting.meant = id }
  }
}
