// What "Check my working" last found, for the verdict. It's always about the open system.
import ../model/review { Review }

// `moves_left` is how many the method makes after the last right matrix.
pub data Findings { review: Review, moves_left: Int }

pub var showing: Findings? = none

pub fn show(review: Review, moves_left: Int) { @showing = Findings { review, moves_left } }

pub fn put_away() { @showing = none }
