// A run's two files. The first has one end of each fragment, and the second has the other.
pub table Side | number: Int {
  first        | 1
  second       | 2
}

pub fn Side.other(self) -> Side {
  match self {
    :first => :second
    :second => :first
  }
}

// A value for each file.
pub data Both<T> { first: T, second: T }

pub fn Both.at(self, side: Side) -> edit T {
  match side {
    :first => @first
    :second => @second
  }
}
