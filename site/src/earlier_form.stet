// Where a secretary records a review that was done before the app.
import text_search
import widgets/combobox { Option, SearchableSelect }
import widgets/dialog
import ../../share/bands { Band }
import ../../src/earlier { Choices }
import ../../src/parishes { FullParish }
import ../../src/state { Name }
import ./band_views { BandOptions }
import ./layout { Field }

pub view RecordButton(parish: FullParish) {
  var is_open = false

  <div><button on.click={@is_open = true}>"Record an earlier review"</button></div>
  if @is_open {
    <RecordDialog parish={parish} on.close={@is_open = false}/>
  }
}

view RecordDialog(parish: FullParish, on.close) {
  live found = Server.earlier.choices(parish.id)

  choices = @found else return

  <dialog.Dialog aria-label="An earlier review" on.close={on.close()}>
    <RecordForm parish={parish} choices={choices} on.done={on.close()}/>
  </dialog.Dialog>
}

type Kind = treasurer | outside

view RecordForm(parish: FullParish, choices: Choices, on.done) {
  var kind = Kind.treasurer
  var typed = ""
  live options = choices.treasurers
    .filter(it => text_search.contains(it.label, @typed))
    .map(it => Option { value: it.id, label: it.label })

  fn record_treasurer(year: Int, reviewer_id: Text, band: Band) {
    await Server.earlier.record(year, parish.id, :treasurer(reviewer_id), band)
  }

  fn record_outsider(year: Int, examiner: Name, band: Band) {
    await Server.earlier.record(year, parish.id, :outside(examiner), band)
  }

  // allow(unchecked-edit): today's band is only suggested, and recording replaces nothing.
  <form
    on.submit={
      if @kind is :treasurer { await record_treasurer(form) } else { await record_outsider(form) }
      await on.done()
    }
  >
    <h2>"An earlier review of {parish.details.name}"</h2>
    <p class="muted">
      "Record it as it happened. The parish's treasurers are asked to confirm it."
    </p>
    <label>
      "Year of the accounts"
      <select name="year">
        for year in choices.years { <option value="{year}">"{year}"</option> }
      </select>
    </label>
    <label>
      "Who did it?"
      <select value={edit @kind}>
        <option value="treasurer">"A treasurer of another parish"</option>
        <option value="outside">"An outside examiner"</option>
      </select>
    </label>
    if @kind is :treasurer {
      <div class="stack tight">
        <label for="earlier-reviewer">"Which treasurer?"</label>
        <SearchableSelect
          id="earlier-reviewer"
          name="reviewer_id"
          placeholder="Type a name or a parish"
          required
          options={@options}
          on.search={@typed = value}
        />
      </div>
    } else {
      <Field label="The examiner's name" name="examiner" required autocomplete="off"/>
    }
    <label>
      "The parish's band then"
      <select name="band" value={parish.details.band.name}><BandOptions/></select>
    </label>
    <footer>
      <button type="button" on.click={on.done()}>"Cancel"</button>
      <button class="primary">"Record it"</button>
    </footer>
  </form>
}
