// Where a secretary describes the district, and moves it on to the next year.
import editing { Draft }
import widgets/dialog
import widgets/toasts
import ../../src/district { Calendar, Details }
import ./layout { Field, Shell }

view SettingsScreen() at "/settings" in Shell {
  live calendar = await Server.district.calendar()
  live overview = await Server.district.overview()

  <title>"Settings"</title>
  <header>
    <h1>"Settings"</h1>
    <a class="button" href="/people">"Accounts and roles"</a>
  </header>
  <div class="main-and-side">
    <DetailsForm details={@overview.details}/>
    <div class="stack">
      <NextYearCard calendar={@calendar}/>
      if not @calendar.first_years.is_empty() { <FirstYearForm calendar={@calendar}/> }
    </div>
  </div>
}

view DetailsForm(details: Details) {
  var draft = Draft.of(details)

  <form
    class="card"
    edits={edit @draft}
    key={1}
    on.submit={
      await Server.district.update(form)
      toasts.show("The district's details are saved.", kind: :success)
    }
  >
    <h2>"The district"</h2>
    <Field label="District's name" value={edit @draft.name} required/>
    <Field label="Reviews are due by" type="date" value={edit @draft.due}/>
    <h3>"What each band means"</h3>
    <Field label="Small" value={edit @draft.small}/>
    <Field label="Medium" value={edit @draft.medium}/>
    <Field label="Large" value={edit @draft.large}/>
    <Field label="Largest" value={edit @draft.largest}/>
    <footer><button class="primary">"Save"</button></footer>
  </form>
}

view NextYearCard(calendar: Calendar) {
  fn open(year: Int) {
    left_out = calendar.uncovered.with_noun("parish", "parishes")
    warning = if calendar.uncovered > 0 {
      "{left_out} will have had no review for {year - 1}. "
    } else {
      ""
    }

    detail = "{warning}This can't be undone."
    if await dialog.confirm("Move on to {year}?", detail: detail, accept: "Move on") {
      await Server.district.open_year(year)
      toasts.show("The {year} accounts are open for review.", kind: :success)
    }
  }

  next = calendar.year + 1

  <div class="card stack">
    <h2>"Reviewing the {calendar.year} accounts"</h2>
    <p>
      "When you move on, each parish takes the band that it expects for {next}, and the due date moves on a year. Reviews that are under way can still be finished, but unanswered requests lapse."
    </p>
    if calendar.may_open_next {
      <div><button on.click={await open(next)}>"Open the {next} accounts"</button></div>
    } else {
      <p class="muted">"You can open {next} once it has begun."</p>
    }
  </div>
}

view FirstYearForm(calendar: Calendar) {
  // allow(unchecked-edit): the year is only suggested, and can be chosen again until reviews begin.
  <form class="card" on.submit={await Server.district.start_from(form)}>
    <h2>"Starting from another year?"</h2>
    <p>
      "Until you ask a reviewer or record an earlier review, you can choose which accounts to start with."
    </p>
    <label>
      "First year"
      <select name="year" value="{calendar.year}">
        for year in calendar.first_years { <option value="{year}">"{year}"</option> }
      </select>
    </label>
    <footer><button>"Start from that year"</button></footer>
  </form>
}
