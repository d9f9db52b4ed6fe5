// SQL's logic, in which a comparison with a missing value is neither true nor false.

pub type Truth = yes | no | unknown

pub fn Truth.of(is_true: Bool) -> Truth {
  if is_true { :yes } else { :no }
}

pub fn Truth.not(self) -> Truth {
  claim (result == :yes) == (self == :no) and (result == :no) == (self == :yes)

  match self {
    :yes => :no
    :no => :yes
    :unknown => :unknown
  }
}

pub fn Truth.and(self, other: Truth) -> Truth {
  claim (result == :yes) == (self == :yes and other == :yes)
  claim (result == :no) == (self == :no or other == :no)

  match self {
    :yes => other
    :no => :no
    :unknown => if other == :no { :no } else { :unknown }
  }
}
