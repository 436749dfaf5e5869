// The secretary's first screen, which shows how each parish's review stands this year.
import widgets/dialog
import widgets/toasts
import ../../src/assigning { Pairing }
import ../../src/board { Row }
import ../../src/district
import ../../src/parishes
import ../../src/summaries { EarlierSummary, Summary }
import ./band_views { BandOptions }
import ./board_table { BoardTable }
import ./earlier_views { EarlierBadges }
import ./layout { Field, Shell }
import ./review_views { StageBadge, year_line }

view ParishesScreen() at "/parishes" in Shell {
  live overview = await Server.district.overview()
  live current = await Server.board.this_year()
  live suggested = @current.rows
    .filter(row => not row.is_own)
    .filter_map(row => Pairing { parish_id: row.id, reviewer_id: try row.suggested_id })

  var is_adding = false

  fn ask_all(year: Int, pairings: List<Pairing>) {
    detail = "Each reviewer gets an email, and can accept or decline."
    if await dialog.confirm("Send {pairings.size} requests?", detail: detail, accept: "Ask them") {
      await Server.assigning.ask_all(year, pairings)
      toasts.show("The requests are on their way.", kind: :success)
    }
  }

  <title>"Parishes"</title>
  <header>
    <hgroup><h1>"Parishes"</h1><p>{year_line(@overview)}</p></hgroup>
    <button on.click={@is_adding = true}>"Add a parish"</button>
    if @suggested.size > 1 {
      <button class="primary" on.click={await ask_all(@overview.year, @suggested)}>
        "Ask all {@suggested.size} suggested"
      </button>
    }
  </header>
  if @current.rows.is_empty() {
    <FirstSteps/>
  } else {
    <Totals rows={@current.rows.filter(row => row.status is not :outside | :closed)}/>
    <BoardTable rows={@current.rows} year={@overview.year}/>
  }
  if not @current.left_over.is_empty() { <LeftOver reviews={@current.left_over}/> }
  if not @current.waiting.is_empty() { <Waiting reviews={@current.waiting}/> }
  if @is_adding { <NewParishDialog on.close={@is_adding = false}/> }
}

view FirstSteps() {
  <div class="card stack measure">
    <h2>"Getting started"</h2>
    <ol>
      <li>
        "Name the district and say what its size bands mean, in "
        <a href="/settings">"Settings"</a>"."
      </li>
      <li>"Send this site's address to your treasurers. Each enters their parish and its band."</li>
      <li>
        "Let them in under "
        <a href="/treasurers">"Treasurers"</a>
        ". As they offer to review, you'll get suggestions here."
      </li>
      <li>"Before you ask anyone, open each parish and record its earlier reviews."</li>
    </ol>
  </div>
}

view Totals(rows: List<Row>) {
  <dl class="stats">
    <div><dt>"Need a reviewer"</dt><dd>"{rows.count(it => it.status is :needs_reviewer)}"</dd></div>
    <div><dt>"Waiting for an answer"</dt><dd>"{rows.count(it => it.status is :asked)}"</dd></div>
    <div>
      <dt>"Being reviewed"</dt><dd>"{rows.count(it => it.status is :accepted | :reported)}"</dd>
    </div>
    <div>
      <dt>"Confirmed"</dt><dd>"{rows.count(it => it.status is :confirmed)} of {rows.size}"</dd>
    </div>
  </dl>
}

view LeftOver(reviews: List<Summary>) {
  <section class="left-over">
    <h2>"Left over from earlier years"</h2>
    <ul class="list">
      for review in reviews {
        year = review.assignment.year
        <li>
          <div>
            <a href="/reviews/{year}/{review.assignment.parish_id}">
              "{review.parish_name}, {year} accounts"
            </a>
            <small>{review.reviewer_name}</small>
          </div>
          <StageBadge review={review}/>
        </li>
      }
    </ul>
  </section>
}

view Waiting(reviews: List<EarlierSummary>) {
  <section class="waiting">
    <h2>"Earlier reviews waiting to be confirmed"</h2>
    <ul class="list">
      for review in reviews {
        <li>
          <div>
            <a href="/parishes/{review.parish_id}">
              "{review.parish_name}, {review.year} accounts"
            </a>
            <small>{review.checker_name}</small>
          </div>
          <EarlierBadges review={review}/>
        </li>
      }
    </ul>
  </section>
}

view NewParishDialog(on.close) {
  <dialog.Dialog aria-label="Add a parish" on.close={on.close()}>
    <form
      on.submit={
        _ = await Server.parishes.add(form)
        on.close()
      }
    >
      <h2>"Add a parish"</h2>
      <p class="muted">"Its treasurer can pick it from the list when they join."</p>
      <Field label="Name" name="name" required autocomplete="off" autofocus/>
      <label>"Size band" <select name="band"><BandOptions/></select></label>
      <footer>
        <button type="button" on.click={on.close()}>"Cancel"</button>
        <button class="primary">"Add"</button>
      </footer>
    </form>
  </dialog.Dialog>
}
