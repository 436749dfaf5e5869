// Next year's outlook, so that the secretary can bring people on in time.
import ../../src/outlook { Forecast, Group, Standing, Verdict }
import ./band_views { BandTag }
import ./layout { Shell }
import ./supply_chart { SupplyChart }

view OutlookScreen() at "/outlook" in Shell {
  live ahead = await Server.outlook.next_year()
  live large = @ahead.forecasts.filter(it => it.band is :large | :largest)
  live smaller = @ahead.forecasts.filter(it => it.band is :small | :medium)

  <title>"Next year"</title>
  <header>
    <hgroup>
      <h1>"Next year"</h1><p>"Who will be able to review the {@ahead.year} accounts"</p>
    </hgroup>
  </header>
  <Headline large={@large}/>
  <div class="main-and-side">
    <div class="stack">
      <Forecasts class="large" title="Large parishes" forecasts={@large} empty="There are none."/>
      <Forecasts
        class="smaller"
        title="Smaller parishes at risk"
        forecasts={@smaller.filter(it => it.verdict is not :covered)}
        empty="There are none."
      />
    </div>
    <SupplyChart supply={@ahead.supply}/>
  </div>
}

view Headline(large: List<Forecast>) {
  lacking = large.count(it => it.verdict is :nobody)
  doubtful = large.count(it => it.verdict is :stretched | :depends)

  if large.is_empty() { return }
  <p
    class="alert headline"
    class.danger={lacking > 0}
    class.warning={lacking == 0 and doubtful > 0}
    class.success={lacking + doubtful == 0}
  >
    if lacking > 0 {
      "{lacking} of {large.size.with_noun("large parish", "large parishes")} will have nobody eligible."
      if doubtful > 0 { " Another {doubtful} may go without." }
    } else if doubtful > 0 {
      "{doubtful} of {large.size.with_noun("large parish", "large parishes")} may go without a reviewer."
    } else {
      "Every large parish will have someone eligible."
    }
  </p>
}

view Forecasts(title: Str, forecasts: List<Forecast>, empty: Str, ...div) {
  <div ...>
    <div class="card stack">
      <h2>{title}</h2>
      if forecasts.is_empty() { <p class="muted">{empty}</p> }
      <ul class="list">
        for forecast in forecasts.sorted_by(it => Int(it.verdict)) {
          <ForecastRow forecast={forecast}/>
        }
      </ul>
    </div>
  </div>
}

view ForecastRow(forecast: Forecast) {
  verdict = forecast.verdict

  <li class="forecast">
    <div>
      <p class="row">
        <a href="/parishes/{forecast.id}">{forecast.name}</a>
        <span class="muted">
          <BandTag band={forecast.band}/>if forecast.is_growing { " from next year" }
        </span>
        <span
          class="badge end"
          class.danger={verdict is :nobody}
          class.warning={verdict is :stretched | :depends}
          class.success={verdict is :covered}
        >
          {verdict_label(verdict)}
        </span>
      </p>
      for group in forecast.groups if verdict is not :covered or group.standing is :ready {
        <small><b>"{standing_label(group.standing)}: "</b>{names_in(group)}</small>
      }
      if forecast.groups.is_empty() { <small>"Nobody is within one band of it."</small> }
    </div>
  </li>
}

table verdict_label(verdict: Verdict) -> Str {
  :nobody     => "Nobody eligible"
  :stretched  => "Too few to go round"
  :depends    => "Awaits a confirmation"
  :one_person => "Relies on one person"
  :covered    => "Covered"
}

table standing_label(standing: Standing) -> Str {
  :ready          => "Eligible"
  :once_confirmed => "Eligible once a review of theirs is confirmed"
  :third_year     => "Would be a third year running"
  :not_offering   => "Experienced enough, but not offering"
  :one_band_short => "One band short"
  :out_of_reach   => "Out of reach"
}

fn names_in(group: Group) -> Text {
  others = group.count - group.names.size
  group.names.join(", ") + (if others > 0 { " and {others} more" } else { "" })
}
