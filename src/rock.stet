// What a cliff is made of.

// The fossil takes up a cell of its own, so it's moved and worn away just as rock is.
pub type Rock = granite | mud | sand | lime | clay | coal | ash | gravel | basalt | fossil

// What the clues and the advice call it.
pub fn Rock.layer_name(self) -> Str {
  if self is :basalt { "dike" } else { @name }
}

pub type Sediment = Rock where not it is :granite | :basalt | :fossil

// The side toward which a fault rises, and the diagonal that it's drawn with.
pub table Lean | sign: Int | mark: Str {
  left         | -1        | "\u{2572}"
  right        | 1         | "\u{2571}"
}

// `scar` is the mark of the last fault that this cell slid along.
pub data Cell { rock: Rock, scar: Lean? = none }
