// What a search of one part comes to. It's given a range for each of the variables that
// src/variables numbers, and none of those ranges is empty.
import big { Integer }
import ./fraction { Fraction }

// A fit has a value for each quantity.
pub type Outcome = fit(List<Fraction>) | stuck(Obstacle)

// These multiples of the equations add up to one whose total the variables' ranges keep above zero.
pub data Obstacle { multipliers: List<Integer>, variables: List<Size> }
