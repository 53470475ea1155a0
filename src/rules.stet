// The thresholds and limits by which a year is scored and judged.
import ./candidates { Quorum, Threshold }
import ./sliding { MinOverlap }
import ./window { Window }

pub data Rules {
  min_overlap: MinOverlap,  // the fewest shared rings that are scored
  min_t: Threshold,         // the t at which a witness agrees on a year
  quorum: Quorum,           // how many witnesses have to agree
  min_lead: Threshold,      // how far a date has to score above every other year
  min_gain: Threshold,      // the gain at which a recount withholds the date
  this_year: Int,
  window: Window = Window {},
}
