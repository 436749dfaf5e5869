// Where a newcomer says which parish they keep the books of, and waits to be let in.
import router
import text_search
import widgets/combobox
import ../../src/account
import ../../src/applications
import ../../src/district { BandMeaning }
import ./band_views { BandCard }
import ./layout { Field, Shell }

view JoinScreen() at "/join" in Shell {
  live me = await Server.account.me()
  live joining = await Server.applications.joining()
  live overview = await Server.district.overview()
  var is_changing = false

  task leave_once_let_in {
    run while @me.parish_id is not none

    router.replace("/")
  }

  <title>"Join as a treasurer"</title>
  <header>
    <hgroup><h1>"Join as a treasurer"</h1><p>{@overview.details.name}</p></hgroup>
  </header>
  if @joining.application is some(sent) and not sent.is_turned_down and not @is_changing {
    <div class="card stack measure">
      <h2>"Thank you. That's with the district secretary."</h2>
      <p>"You've asked to join as the treasurer of {sent.parish_name}."</p>
      if @me.is_secretary { <p>"Another secretary or admin has to let you in."</p> }
      <div><button on.click={@is_changing = true}>"Change my application"</button></div>
    </div>
  } else {
    if @joining.application is some(refused) and refused.is_turned_down {
      <p class="alert warning measure">
        "The secretary didn't let you in as the treasurer of {refused.parish_name}. Have a word with them, or apply again."
      </p>
    }
    <ApplicationForm
      parish_names={@joining.parish_names}
      bands={@overview.bands}
      on.sent={@is_changing = false}
    />
  }
}

view ApplicationForm(parish_names: List<Text>, bands: List<BandMeaning>, on.sent) {
  var typed = ""
  live matches = parish_names.filter(name => text_search.contains(name, @typed))

  // allow(unchecked-edit): an application starts blank, and replaces only the person's own.
  <form
    class="card measure"
    on.submit={
      await Server.applications.apply(form)
      await on.sent()
    }
  >
    <div class="stack tight">
      <label for="parish-name">"Whose books do you keep?"</label>
      <combobox.Combobox
        id="parish-name"
        name="parish_name"
        placeholder="Pick your parish, or type its name"
        required
        text={@typed}
        options={@matches}
        on.input={@typed = value}
        on.pick={@typed = value}
      >
        view row(name) { {name} }
      </combobox.Combobox>
    </div>
    if parish_names.has(@typed) {
      <p class="muted">
        "That parish is already listed. You can check its size band once you're in."
      </p>
    } else {
      <fieldset name="band" class="choices">
        <legend>"How large is it?"</legend>
        for choice in bands {
          <BandCard choice={choice}>
            <input
              type="radio"
              name="band"
              value={choice.band.name}
              aria-label={choice.band.label}
              required
            />
          </BandCard>
        }
      </fieldset>
    }
    <Field label="Your phone number (optional)" name="phone" type="tel" autocomplete="tel"/>
    <p class="muted">
      "Your phone number and email address are shown only to the secretary, your parish's other treasurers, its reviewers, and the parishes that you review. A review stops showing them once it's confirmed and a later year is open."
    </p>
    <footer><button class="primary">"Ask to join"</button></footer>
  </form>
}
