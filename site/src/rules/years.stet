// A game is three dinners, a year apart.
pub type Year = first | second | third

pub table next(year: Year) -> Year? {
  :first  => :second
  :second => :third
  :third  => none
}

pub fn Year.is_last(self) -> Bool { next(self) is none }
