// One parish, for its treasurers and the secretary.
import editing { Draft }
import widgets/toasts
import ../../src/account
import ../../src/assigning
import ../../src/district { BandMeaning }
import ../../src/outside
import ../../src/parishes { FullParish, HistoryEntry }
import ./band_views { BandCard, BandOptions, BandTag }
import ./candidates { Candidates }
import ./earlier_form { RecordButton }
import ./earlier_views { EarlierBadges, RemoveButton }
import ./for_another { ForAnother }
import ./layout { Field, Shell }
import ./review_views { StageBadge }

view ParishScreen(id: Text) at "/parishes/{id}" in Shell {
  live me = await Server.account.me()
  live overview = await Server.district.overview()
  live parish = await Server.parishes.one(id)
  live this_year = @parish.history.first_where(it => it.year == @overview.year)

  <title>{@parish.details.name}</title>
  <header>
    <hgroup>
      <h1>{@parish.details.name}</h1>
      <p><BandTag band={@parish.details.band}/>" · {kept_by(@parish.treasurers)}"</p>
    </hgroup>
    if @parish.may_arrange {
      <button on.click={await Server.parishes.set_closed(id, not @parish.is_closed)}>
        if @parish.is_closed { "Reopen" } else { "Mark as closed" }
      </button>
    } else if @me.is_secretary {
      <ForAnother job={if @parish.is_closed { "reopen" } else { "close" }}/>
    }
  </header>
  if @parish.is_closed {
    <p class="alert">"This parish has closed, and needs no more reviews."</p>
  }
  <div class="main-and-side">
    <div class="stack">
      if @me.is_secretary {
        <Candidates parish_id={id} year={@overview.year} may_arrange={@parish.may_arrange}/>
      }
      if @this_year?.record is some(:examiner(examiner)) {
        <div class="card row">
          <p>"{examiner} is examining the {@overview.year} accounts, outside the scheme."</p>
          if @parish.may_arrange {
            <button class="end" on.click={await Server.outside.cancel(@overview.year, id)}>
              "Cancel that"
            </button>
          } else if @me.is_secretary {
            <ForAnother job="cancel that for"/>
          }
        </div>
      }
      <History parish={@parish} is_secretary={@me.is_secretary}/>
      if @me.is_secretary { <Reasons parish_id={id}/> }
    </div>
    <DetailsForm parish={@parish} year={@overview.year} bands={@overview.bands}/>
  </div>
}

fn kept_by(names: [Text]) -> Text {
  if names.is_empty() { "No treasurer here yet" } else { "Kept by {names.join(" and ")}" }
}

view History(parish: FullParish, is_secretary: Bool) {
  <div class="card stack">
    <h2>"Who has checked these books"</h2>
    if parish.history.is_empty() { <p class="muted">"Nobody has yet."</p> }
    <ul class="list history">
      for entry in parish.history { <HistoryRow entry={entry}/> }
    </ul>
    if parish.may_arrange {
      <RecordButton parish={parish}/>
    } else if is_secretary {
      <ForAnother job="record or remove an earlier review of"/>
    }
  </div>
}

view HistoryRow(entry: HistoryEntry) {
  year = entry.year

  <li>
    match entry.record {
      :review(review) => {
        <div>
          <a href="/reviews/{year}/{review.assignment.parish_id}">"{year} accounts"</a>
          <small>{review.reviewer_name}</small>
        </div>
        <StageBadge review={review}/>
      }
      :examiner(name) => {
        <div>"{year} accounts" <small>{name}</small></div>
        <span class="badge">"Outside examiner"</span>
      }
      :earlier(review, may_remove) => {
        <div>
          "{year} accounts"
          <small>"{review.checker_name} · " <BandTag band={review.band}/></small>
        </div>
        <EarlierBadges review={review}/>
        if may_remove { <RemoveButton review={review}/> }
      }
    }
  </li>
}

view Reasons(parish_id: Text) {
  live found = Server.assigning.reasons(parish_id)

  reasons = @found else return

  if reasons.is_empty() { return }

  <div class="card stack">
    <h2>"Why people declined"</h2>
    <ul class="list">
      for reason in reasons {
        <li>
          <div>"“{reason.text}”" <small>"{reason.name} · {reason.year} accounts"</small></div>
        </li>
      }
    </ul>
  </div>
}

view DetailsForm(parish: FullParish, year: Int, bands: List<BandMeaning>) {
  var draft = Draft.of(parish.details)

  <form
    class="card"
    edits={edit @draft}
    key={year}
    on.submit={
      await Server.parishes.update(year, parish.id, form)
      toasts.show("The parish's details are saved.", kind: :success)
    }
  >
    <h2>"Details"</h2>
    <Field label="Parish's name" value={edit @draft.name} required/>
    <fieldset class="choices">
      <legend>"Size band for the {year} accounts"</legend>
      for choice in bands {
        <BandCard choice={choice}>
          <input
            type="radio"
            aria-label={choice.band.label}
            value={choice.band.name}
            checked={edit @draft.band}
            disabled={parish.is_band_settled and choice.band != parish.details.band}
          />
        </BandCard>
      }
    </fieldset>
    if parish.is_band_settled {
      <p class="muted">"That's settled, since a reviewer has accepted."</p>
    }
    <label>
      "Expected band for {year + 1}"
      <select value={edit @draft.next_band}>
        <option value="">"The same"</option>
        <BandOptions/>
      </select>
    </label>
    <p class="muted">
      "Only a secretary or admin from outside this parish can lower either band. “The same” means the band for {year}."
    </p>
    <footer><button>"Save"</button></footer>
  </form>
}
