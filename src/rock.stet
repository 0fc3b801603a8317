// What a cliff is made of.

// The fossil takes up a cell of its own, so it's moved and worn away just as rock is.
pub type Rock = granite | mud | sand | lime | clay | coal | ash | gravel | basalt | fossil

pub type Sediment = Rock where not it is :granite | :basalt | :fossil

// The side toward which a fault rises.
pub table Lean | sign: Int {
  left         | -1
  right        | 1
}

// `scar` is the mark of the last fault that this cell slid along.
pub data Cell { rock: Rock, scar: Lean? = none }
