// The bowings of one piece.
import json { Json }

// The concertmaster leads the first violins.
pub type Section = violin_1 | violin_2 | viola | cello | bass
pub Section is Json

// Measures are numbered straight through a piece.
pub type Measure = Int where 1 <= it <= 10_000
