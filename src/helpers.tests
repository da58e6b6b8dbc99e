// What the tests of several modules share.
import ./counter { Stamp }

pub type Few = Int where 1 <= it <= 4

pub fn at(lap: Size, number: Size) -> Stamp { Stamp { lap, number } }
