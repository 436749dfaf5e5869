// For each band, a bar of the reviews that will be needed, above a bar of those on offer.
import ../../src/outlook { Supply }
import ./band_views { BandTag }

pub view SupplyChart(supply: List<Supply>) {
  <div class="card stack">
    <h2>"Are there enough people?"</h2>
    for row in supply.reversed() { <SupplyRow row={row}/> }
    <p class="muted">
      "Each band counts the larger ones too, since they draw on the same people. Stripes are offers that count once a review is confirmed."
    </p>
  </div>
}

view SupplyRow(row: Supply) {
  // Each band has its own scale, since the comparison that matters is within it.
  longest = max(1, max(row.parishes, row.ready + row.hoped_for))
  shortfall = row.parishes - row.ready - row.hoped_for

  <div class="supply">
    <p class="row">
      <strong>
        <BandTag band={row.band}/>if row.band is not :largest { " and up" }
      </strong>
      if shortfall > 0 { <span class="badge danger end">"{shortfall} short"</span> }
    </p>
    <small>"Needed"</small>
    <span class="track"><i class="needed" style.width="{row.parishes * 100 / longest}%"></i></span>
    <span class="figure">"{row.parishes}"</span>
    <small>"Offered"</small>
    <span class="track">
      <i class="ready" style.width="{row.ready * 100 / longest}%"></i>
      <i class="hoped" style.width="{row.hoped_for * 100 / longest}%"></i>
    </span>
    <span class="figure">
      "{row.ready}" if row.hoped_for > 0 { " + {row.hoped_for}" }
    </span>
  </div>
}
