// How a size band is shown and chosen.
import extra/data_table { FilterOption }
import ../../share/bands { Band }
import ../../src/district { BandMeaning }

// The band's name, after four rising bars that are filled up to its level.
pub view BandTag(band: Band) {
  <span class="band">
    <span class="bars" aria-hidden="true">
      for step in Band.all { <i class.filled={step.level <= band.level}></i> }
    </span>
    {band.label}
  </span>
}

pub view BandOptions() {
  for band in Band.all { <option value={band.name}>{band.label}</option> }
}

// One of a group of choices. Its child is the radio button.
pub view BandCard(choice: BandMeaning, children: view()) {
  <label class="choice">
    children()
    <span><BandTag band={choice.band}/><small>{choice.meaning}</small></span>
  </label>
}

pub fn band_filters() -> List<FilterOption> {
  Band.all.map(it => FilterOption { value: it.name, label: it.label })
}
