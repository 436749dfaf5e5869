import test_tabs { css }
import server/scenarios { becomes_true }
import ./account { signed_in }
import ./cast { Cast, enlist, gather, seen }
import ./main { play }
import ./offers { offer }
import ./parishes { resizing }
import ./reviews
import ./state { add_parish, force, sample_state, set_offer }

// The sample district, in which everyone but Old offers two reviews a year.
fn district() -> State {
  var db = sample_state()
  for name in ["ann", "bo", "cy", "di"] { set_offer(edit db, name, 2) }

  db
}

// The same, where Ann has been confirmed as finishing a medium parish, and so could take Dale.
fn with_ann_ready() -> State {
  var db = district()
  force(edit db, 2023, "box", "ann", :confirmed)
  force(edit db, 2024, "cedar", "ann", :confirmed)
  db
}

fn forecast(db: State, id: Str) -> Forecast {
  copy outlook_for(db).forecasts.first_where(it => it.id == id) else panic("it isn't listed")
}

fn standings_with(db: State, id: Str) -> List<Text> {
  forecast(db, id).groups.map(it => "{it.standing.name}: {it.names.join(" ")}")
}

test "in a new district, only the small parishes have anyone" {
  expect outlook_for(State {}).forecasts.is_empty()
  verdicts = outlook_for(district()).forecasts.map(it => "{it.id} {it.verdict.name}")
  expect verdicts == ["dale nobody", "cedar nobody", "ash covered", "box covered"]
  expect standings_with(district(), "cedar") == ["one_band_short: ann bo di"]
}

test "a large parish depends on a review until that's confirmed, and a request counts for nothing" {
  var db = district()
  force(edit db, 2025, "box", "ann", :confirmed)
  force(edit db, 2026, "cedar", "ann", :asked)
  expect forecast(db, "dale").verdict is :nobody
  force(edit db, 2026, "cedar", "ann", :accepted)
  expect forecast(db, "dale").verdict is :depends
  force(edit db, 2026, "cedar", "ann", :confirmed)
  expect forecast(db, "dale").verdict is :one_person
}

test "a parish loses its only reviewer after their second year, even if they've only been asked" {
  var db = with_ann_ready()
  force(edit db, 2025, "dale", "ann", :confirmed)
  expect forecast(db, "dale").verdict is :one_person
  force(
    edit db,
    2026,
    "dale",
    "ann",
    each(state.Stage.asked, state.Stage.accepted, state.Stage.confirmed),
  )
  expect forecast(db, "dale").verdict is :nobody
  expect standings_with(db, "dale") == ["third_year: ann"]
}

test "a year as a parish's outside examiner counts toward a reviewer's third" {
  var db = with_ann_ready()
  db.outside.put((2025, "dale"), "Ann")
  expect forecast(db, "dale").verdict is :one_person
  force(edit db, 2026, "dale", "ann", each(state.Stage.asked, state.Stage.accepted))
  expect standings_with(db, "dale") == ["third_year: ann"]
}

test "a parish loses its only reviewer if they stop, or if it outgrows them" {
  var stopping = with_ann_ready()
  set_offer(edit stopping, "ann", 2, last_year: 2026)
  expect forecast(stopping, "dale").verdict is :nobody
  expect standings_with(stopping, "dale") == ["not_offering: ann"]

  var growing = with_ann_ready()
  _ = growing.parishes.update("dale", dale => { dale.next_band = :largest })
  expect forecast(growing, "dale").verdict is :nobody and forecast(growing, "dale").is_growing
}

test "a parish can't count on its own treasurer" {
  var db = with_ann_ready()
  _ = db.parishes.update("ash", ash => { ash.next_band = :large })
  expect forecast(db, "ash").verdict is :nobody
}

test "one reviewer can't be counted on for more parishes than they offered" {
  var db = with_ann_ready()
  add_parish(edit db, "elm", :large, "ed")
  verdicts =
    outlook_for(db).forecasts.filter(it => it.band != :small).map(it => "{it.id} {it.verdict.name}")
  expect verdicts == ["dale one_person", "elm one_person", "cedar stretched"]
  _ = db.parishes.update("elm", elm => { elm.is_closed = true })
  expect forecast(db, "cedar").verdict is :one_person
}

test "a parish awaits a confirmation if its one ready reviewer is needed elsewhere" {
  var db = with_ann_ready()
  add_parish(edit db, "elm", :large, "ed")
  set_offer(edit db, "ann", 1)
  force(edit db, 2025, "ash", "bo", :confirmed)
  expect forecast(db, "elm").verdict is :stretched
  force(edit db, 2026, "cedar", "bo", :accepted)
  expect (forecast(db, "dale").verdict, forecast(db, "elm").verdict) == (:one_person, :depends)
  force(edit db, 2026, "cedar", "bo", :confirmed)
  expect forecast(db, "elm").verdict is :covered
}

type Few = Int where 0 <= it <= 2

// Someone who has finished a review in each band below `ready`. If they're climbing, they have also
// accepted one in that band.
data Drawn { ready: Band, is_climbing: Bool, places: Few }

// Everyone's own parish has closed, so only bands and offers decide who can be covered.
fn drawn_district(people: [Drawn], parish_bands: [Band]) -> State {
  var db = State { year: 2026 }
  for at, band in parish_bands {
    db.parishes.put("open {at}", state.Parish { name: "Open", band })
  }

  for at, who in people {
    for band in Band.all.filter(it => it.level <= who.ready.level) {
      id = "closed {at} {band.name}"
      db.parishes.put(id, state.Parish { name: id, band, is_closed: true })
      if band != who.ready { force(edit db, 2026, id, "{at}", :confirmed) }
      if band == who.ready and who.is_climbing { force(edit db, 2026, id, "{at}", :accepted) }
    }

    home = db.parishes.all().keys().first_where(id => id.starts_with("closed"))
      else panic("one was added")
    db.treasurers.put("{at}", state.Treasurer { parish_id: home, places: who.places })
  }

  db
}

// Whether, for each band, the parishes in it or above have enough offers from people who reach it.
fn go_round(levels: [Int], people: [Drawn], counts_climbers: Bool) -> Bool {
  Band.all.all(band => {
    able = people.filter(who => {
      who.ready.level + (if counts_climbers and who.is_climbing { 1 } else { 0 }) >= band.level
    })

    levels.count(level => level >= band.level) <= able.sum(who => Int(who.places))
  })
}

test "a parish has no warning just when it can be covered with no more confirmations" (
  people: [Drawn; 4],
  parish_bands: [Band; 5],
) {
  var hoped_for = List<Int>(), ready = List<Int>()
  for it in outlook_for(drawn_district(people, parish_bands)).forecasts {
    is_hoped_for = go_round(hoped_for + [it.band.level], people, counts_climbers: true)
    is_ready = go_round(ready + [it.band.level], people, counts_climbers: false)
    expect (it.verdict is :nobody | :stretched) == not is_hoped_for
    expect (it.verdict is :one_person | :covered) == (is_hoped_for and is_ready)
    if is_hoped_for { hoped_for.push(it.band.level) }
    if is_ready { ready.push(it.band.level) }
  }
}

test "in a district of 300 with too few offers, every offer is used" {
  var db = State { year: 2026 }
  for number in 0..300 {
    add_parish(edit db, "parish {number}", :small, "treasurer {number}")
    if number < 200 { set_offer(edit db, "treasurer {number}", 1) }
  }

  expect outlook_for(db).forecasts.count(it => it.verdict is :stretched) == 100
}

test "the screen follows a large parish from nobody, to waiting, to one person"
    with scenarios, test_tabs {
  play(() => {
    cast = gather()
    Cast { secretary, ann, bo, cy, di } = cast
    cast.finish(ann, bo)
    offer(di, 1, is_stopping: true)
    tab = secretary.open_tab("/outlook")
    expect tab.is_visible("1 of 1 large parish will have nobody eligible.")
    expect tab.texts(css(".large small")) == ["One band short: Ann"]
    expect tab.texts(css(".smaller a")) == ["Cedar"]
    expect tab.texts(css(".supply .badge")) == ["1 short"]

    cast.take_on(ann, cy)
    expect becomes_true(15s, () => tab.texts(css(".large .badge")) == ["Awaits a confirmation"])
    expect tab.is_visible("1 of 1 large parish may go without a reviewer.")
    expect tab.texts(css(".figure")) == ["0", "0", "1", "0 + 2", "2", "2", "4", "6"]
    expect tab.attribute(css(".supply:nth-of-type(2) .needed"), "style") == "width: 50%;"

    cy.client.send(Server.reviews.confirm(seen(ann, cy)))
    expect becomes_true(15s, () => tab.texts(css(".large .badge")) == ["Relies on one person"])
    expect tab.is_visible("Every large parish will have someone eligible.")
    expect ann.client.send(Server.outlook.next_year()) fails e and e.kind is :forbidden
  })
}

test "a parish that expects to grow is listed with the large ones" with scenarios, test_tabs {
  play(() => {
    cast = gather()
    _ = cast.bo.client.send(resizing(cast.bo, :small, next_band: :largest))
    tab = cast.secretary.open_tab("/outlook")
    expect tab.texts(css(".large a")) == ["Box", "Dale"]
    expect tab.is_visible("2 of 2 large parishes will have nobody eligible.")
    expect tab.has_text(css(".large li:first-child"), "Largest from next year")
  })
}

test "a parish names four of those who are one band short, or says that nobody is so near"
    with scenarios, test_tabs {
  play(() => {
    admin = signed_in("admin")
    for (name, parish_name) in [
      ("Ann", "Ash"), ("Bo", "Box"), ("Di", "Dale"), ("Sam", "Elm"), ("Eve", "Fir"),
      ("Flo", "Glen"),
    ] {
      _ = enlist(admin, name, parish_name, :small)
    }

    _ = admin.send(Server.parishes.add("Cove", :medium))
    _ = admin.send(Server.parishes.add("Minster", :large))
    tab = admin.open_tab("/outlook")
    expect tab.is_visible("1 of 1 large parish will have nobody eligible.")
    expect tab.texts(css(".large a")) == ["Minster"]
    expect tab.texts(css(".large small")) == ["Nobody is within one band of it."]
    expect tab.texts(css(".smaller a")) == ["Cove"]
    expect tab.texts(css(".smaller small")) == ["One band short: Ann, Bo, Di, Eve and 2 more"]
  })
}
