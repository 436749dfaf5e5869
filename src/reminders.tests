import calls { Edit, ExportCall }
import tasks
import test_tabs { css }
import server/scenarios { checkpoint, day, kill, set_peer, start, wait }
import ./applications { Player, treasurer }
import ./assigning
import ./cast { Cast, accepting, gather, seen }
import ./district
import ./main { play }
import ./notices { Sent, mail_from }
import ./offers { Offer }
import ./people
import ./reports { reporting }
import ./treasurers

with scenarios

// The call that a secretary's screen would make now.
pub fn reminding(reviewer: Player, host: Player) -> ExportCall<()> {
  Server.reminders.send(seen(reviewer, host))
}

// Ann and Bo have numbers of their own, and reviews are due on 30 June 2027.
fn set_up() -> (Cast, Player) {
  cast = gather()
  sam = cast.add_sam()
  set_phone(cast.ann, "01603 496001")
  set_phone(cast.bo, "01603 496002")
  saved = cast.secretary.send(Server.district.overview()).details
  changed = district.Details { ..saved, due: time.Date.of(2027, 6, 30) }
  _ = cast.secretary.send(Server.district.update(Edit.of(saved, changed)))
  (cast, sam)
}

fn set_phone(who: Player, phone: state.Phone) {
  saved = who.client.send(Server.offers.mine()) else panic("they're a treasurer")
  _ = who.client.send(Server.offers.update(2026, Edit.of(saved, Offer { ..saved, phone })))
}

fn link_to(host: Player) -> Text {
  "Sign in to see more: https://app.example/reviews/2026/{host.parish_id}"
}

const from_sam = "Sam sent you this reminder. The review is due by 30 June 2027."
const kept_by = "The parish's books are kept by:"

test "a reviewer alone is reminded, and only by a secretary" {
  play(() => {
    (cast, sam) = set_up()
    Cast { ann, bo, di, .. } = cast
    cast.take_on(ann, bo)
    sent = mail_from(() => {
      for who in [copy ann, copy bo, copy di] {
        expect who.client.send(reminding(ann, bo)) fails e and e.kind is :forbidden
      }

      sam.client.send(reminding(ann, bo))
    })

    expect sent == [
      Sent {
        to: "Ann",
        subject: "Reminder: Box's 2026 accounts are waiting for you",
        lines: [from_sam, kept_by, "Bo, Bo@example.com, 01603 496002", link_to(bo)],
      },
    ]
  })
}

test "a reminder names the serving treasurers, and goes to them once the report is in" {
  play(() => {
    (cast, sam) = set_up()
    Cast { secretary, ann, bo, .. } = cast
    set_phone(treasurer(secretary, "Bea", "Box", :small), "")
    ben = treasurer(secretary, "Ben", "Box", :small)
    secretary.send(Server.treasurers.set_serving(ben.id, false))
    cast.take_on(ann, bo)
    expect mail_from(() => sam.client.send(reminding(ann, bo))).map(it => it.lines) == [
      [from_sam, kept_by, "Bo, Bo@example.com, 01603 496002", "Bea, Bea@example.com", link_to(bo)],
    ]

    _ = ann.client.send(reporting(bo, "Cash is missing"))
    expect secretary.send(reminding(ann, bo)) fails e
      and e.message == "Sam has already sent a reminder today. Another can go after midnight, UTC."

    wait(day)
    expect mail_from(() => sam.client.send(reminding(ann, bo))) == ["Bea", "Bo"].map(to => Sent {
      to,
      subject: "Reminder: please confirm Ann's review of your 2026 accounts",
      lines: [from_sam, "Your reviewer:", "Ann, Ann@example.com, 01603 496001", link_to(bo)],
    })
  })
}

test "a secretary reminds their own parish's reviewer, and a past year has no due date" {
  play(() => {
    (cast, sam) = set_up()
    cast.take_on(cast.ann, sam)
    cast.open_next_year()
    expect mail_from(() => sam.client.send(reminding(cast.ann, sam))) == [
      Sent {
        to: "Ann",
        subject: "Reminder: Elm's 2026 accounts are waiting for you",
        lines: [
          "Sam sent you this reminder.",
          kept_by,
          "Sam, Sam@example.com, 01603 496000",
          link_to(sam),
        ],
      },
    ]
  })
}

test "someone who hasn't accepted gets no contact details, unless they're a secretary" {
  play(() => {
    (cast, sam) = set_up()
    Cast { ann, bo, .. } = cast
    (reviewer, host_line) = each((copy ann, "Bo"), (copy sam, "Bo, Bo@example.com, 01603 496002"))
    cast.ask(reviewer, bo)
    plea = "Please accept or decline. Once you accept, you can get in touch with each other."
    expect mail_from(() => sam.client.send(reminding(reviewer, bo))).map(it => it.lines)
      == [[from_sam, kept_by, host_line, plea, link_to(bo)]]
  })
}

test "a blocked request and a disabled reviewer get no reminder" {
  play(() => {
    (cast, sam) = set_up()
    Cast { secretary, ann, bo, .. } = cast
    cast.ask(bo, ann)
    cast.take_on(ann, bo)
    expect sam.client.send(reminding(bo, ann)) fails e
      and e.message.starts_with("That request is blocked, so Bo can't accept it.")

    for_box = reminding(ann, bo)
    secretary.send(Server.people.set_disabled(ann.id, true))
    expect sam.client.send(for_box) fails e
      and e.message == "Ann's account is disabled, so they can't be reminded."
  })
}

test "a parish with no serving treasurer gets no reminder, and that doesn't use up the day" {
  play(() => {
    (cast, sam) = set_up()
    Cast { secretary, ann, bo, .. } = cast
    cast.take_on(ann, bo)
    _ = ann.client.send(reporting(bo, "Cash is missing"))
    is_disabled = each(false, true)  // A disabled account can still be marked as serving.
    if is_disabled { secretary.send(Server.people.set_disabled(bo.id, true)) }
    secretary.send(Server.treasurers.set_serving(bo.id, is_disabled))
    expect sam.client.send(reminding(ann, bo)) fails e
      and e.message == "Box has no serving treasurer to remind."

    if is_disabled { secretary.send(Server.people.set_disabled(bo.id, false)) }
    secretary.send(Server.treasurers.set_serving(bo.id, true))
    expect mail_from(() => sam.client.send(reminding(ann, bo))).map(it => it.to) == ["Bo"]
  })
}

test "whoever has the next step is reminded, even if the other side has left" {
  play(() => {
    (cast, sam) = set_up()
    Cast { secretary, ann, bo, di, .. } = cast
    cast.take_on(di, sam)
    secretary.send(Server.treasurers.set_serving(sam.id, false))
    expect mail_from(() => sam.client.send(reminding(di, sam))).map(it => it.lines)
      == [[from_sam, "The parish has no serving treasurer at the moment.", link_to(sam)]]

    cast.take_on(ann, bo)
    _ = ann.client.send(reporting(bo, "Cash is missing"))
    for_box = reminding(ann, bo)
    secretary.send(Server.people.set_disabled(ann.id, true))
    expect mail_from(() => sam.client.send(for_box)).map(it => it.to) == ["Bo"]
  })
}

// ## The review's screen

const button = "Send a reminder"

fn screen_of(host: Player) -> Text { "/reviews/2026/{host.parish_id}" }

test "only secretaries see the button, and who sent the last reminder" with test_tabs {
  play(() => {
    (cast, sam) = set_up()
    Cast { secretary, ann, bo, .. } = cast
    cast.take_on(ann, bo)
    tab = sam.client.open_tab(screen_of(bo))
    expect tab.count(css(".last-reminder")) == 0
    expect mail_from(() => {
      tab.click(button)
      expect tab.is_visible("A reminder is on its way to Ann.")
    }).map(it => it.to) == ["Ann"]

    last = "Sam sent the last reminder on March 1, 2027."
    office = secretary.open_tab(screen_of(bo))
    expect tab.is_visible(last) and office.is_visible(last)
    office.click(button)
    expect office.screen().contains("Sam has already sent a reminder today.")

    for who in [copy ann, copy bo] {
      theirs = who.client.open_tab(screen_of(bo))
      expect theirs.is_visible("Where it stands") and not theirs.screen().contains("reminder")
      expect who.client.send(Server.reports.one(2026, bo.parish_id)).last_reminder is none
    }
  })
}

test "a request, a reported review and a past year's have the button, even at one's own parish"
    with test_tabs {
  play(() => {
    (cast, sam) = set_up()
    cast.ask(cast.ann, sam)
    tab = sam.client.open_tab(screen_of(sam))
    expect tab.is_visible(button)
    cast.ann.client.send(accepting(cast.ann, sam))
    _ = cast.ann.client.send(reporting(sam, "Cash is missing"))
    cast.open_next_year()
    tab.reload()
    tab.click(button)
    expect tab.is_visible("A reminder is on its way to Elm.")
  })
}

test "a parish confirms from a screen that it opened before a reminder, and that ends them"
    with test_tabs {
  play(() => {
    (cast, sam) = set_up()
    Cast { ann, bo, .. } = cast
    cast.take_on(ann, bo)
    before = bo.client.send(Server.reports.one(2026, bo.parish_id))
    tab = bo.client.open_tab(screen_of(bo))
    tab.click("Confirm it's done")
    sam.client.send(reminding(ann, bo))
    expect bo.client.send(Server.reports.one(2026, bo.parish_id)) == before
    tab.click("Yes, it's done")
    expect tab.is_visible("Thank you. The review is confirmed.")

    wait(day)
    office = sam.client.open_tab(screen_of(bo))
    expect office.is_visible("Sam sent the last reminder on March 1, 2027.")
    expect not office.is_visible(button)
    expect sam.client.send(reminding(ann, bo)) fails e
      and e.message == "That review has already been confirmed."
  })
}

test "a review that's asked for afresh starts with no reminder" with test_tabs {
  play(() => {
    (cast, sam) = set_up()
    Cast { secretary, ann, bo, di, .. } = cast
    cast.take_on(ann, bo)
    stale = reminding(ann, bo)
    sam.client.send(stale)
    secretary.send(Server.assigning.withdraw(seen(ann, bo)))
    (name, next) = each(("Di", copy di), ("Ann", copy ann))
    cast.take_on(next, bo)

    expect sam.client.send(stale) fails _
    tab = sam.client.open_tab(screen_of(bo))
    expect tab.count(css(".last-reminder")) == 0
    expect mail_from(() => tab.click(button)).map(it => it.to) == [name]
  })
}

// ## Races, restarts and outages

test "of two secretaries who press at once, exactly one sends a reminder" {
  set_time_limit(2m)
  play(() => {
    cast = gather()
    sam = cast.add_sam()
    cast.take_on(cast.ann, cast.bo)
    call = reminding(cast.ann, cast.bo)
    var racers = [copy sam.client, copy cast.secretary]
    if each(false, true) { racers.reverse() }
    wait(30s)
    simulate(only: [], () => {
      sent = mail_from(() => {
        replies = tasks.map_index(2, i => racers[i].post_call(call))
        expect replies.count(reply => reply.status() == 200) == 1
        expect replies.count(reply => reply.contains("already sent a reminder today")) == 1
      })

      expect sent.map(it => it.to) == ["Ann"]
    })
  })
}

test "a reminder outlasts a restart, and the next can go at midnight, UTC" {
  play(() => {
    (cast, sam) = set_up()
    cast.take_on(cast.ann, cast.bo)
    call = reminding(cast.ann, cast.bo)
    expect mail_from(() => sam.client.send(call)).size == 1
    kill()
    start([])

    midnight = time.parse("2027-03-02T00:00:00Z") else panic("that's a time")
    wait(Duration.from_ms(midnight.ms() - checkpoint().at) - 90s)
    sent = mail_from(() => {
      expect cast.secretary.send(call) fails e and e.message.contains("already sent")  // at 23:59
      wait(Duration.from_ms(midnight.ms() - checkpoint().at))
      cast.secretary.send(call)
    })

    expect sent.map(it => (it.to, it.lines[0]))
      == [("Ann", "Admin sent you this reminder. The review is due by 30 June 2027.")]
  })
}

test "a reminder that the relay held up goes only if it's still wanted" {
  play(() => {
    (cast, sam) = set_up()
    Cast { secretary, ann, bo, di, .. } = cast
    for host in [copy bo, copy sam] { cast.take_on(ann, host) }
    cast.take_on(di, ann)
    wait(30s)
    set_peer("smtp", :down)
    for (reviewer, host) in [(copy ann, copy bo), (copy ann, copy sam), (copy di, copy ann)] {
      sam.client.send(reminding(reviewer, host))
    }

    // Ann loses Elm, Di is reminded again, and Box changes hands.
    secretary.send(Server.assigning.withdraw(seen(ann, sam)))
    wait(day)
    secretary.send(reminding(di, ann))
    secretary.send(Server.treasurers.set_serving(bo.id, false))
    sent = mail_from(() => {
      set_peer("smtp", :ok)
      wait(1h)
    })

    reminded = sent.filter(it => it.subject.starts_with("Reminder"))
    expect reminded.map(it => (it.to, it.lines[0].cut(' ').0, it.lines[1])) == [
      ("Ann", "Sam", "The parish has no serving treasurer at the moment."),
      ("Di", "Admin", kept_by),
    ]
  })
}

test "nothing is sent by itself, even once a review is overdue" {
  play(() => {
    (cast, sam) = set_up()
    cast.take_on(cast.ann, cast.bo)
    sam.client.send(reminding(cast.ann, cast.bo))
    expect mail_from(() => wait(day * 130)).is_empty()
  })
}
