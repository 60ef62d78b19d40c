// Who may do what. Everyone who's signed in may read every asset, and a higher role includes the
// lower ones.
import server/verbs

// An account stores its role as the rank.
pub table Role  | rank: Int {
  staff         | 0
  designer      | 1
  brand_manager | 2
  admin         | 3
}

pub type Designer = verbs.HasRole<Text, 1>
pub type BrandManager = verbs.HasRole<Text, 2>
