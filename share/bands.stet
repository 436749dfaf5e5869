// The size bands, which reviewers climb one at a time.

pub table Band | level: Int | label: Str {
  small        | 1          | "Small"
  medium       | 2          | "Medium"
  large        | 3          | "Large"
  largest      | 4          | "Largest"
}

// The largest band that's open to someone, given the largest that they've finished, if any.
pub fn ceiling(finished: Band?) -> Band {
  claim result.level == min((finished?.level else 0) + 1, Band.largest.level)

  match finished {
    none => :small
    some(:small) => :medium
    some(:medium) => :large
    some(:large) | some(:largest) => :largest
  }
}
