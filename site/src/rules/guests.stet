// Who comes to dinner. They sit clockwise in this order, and a smaller party is the first few.

pub table Guest | label: Str | color: Literal | skin: Literal | hair: Literal | haircut: Haircut {
  ada           | "Ada"      | "#f2836b"      | "#f3c9a5"     | "#8a3b1f"     | :bun
  bo            | "Bo"       | "#5cc3d6"      | "#e8bd8e"     | "#2b2530"     | :fringe
  cleo          | "Cleo"     | "#f2c14e"      | "#a56b45"     | "#30201c"     | :curls
  dev           | "Dev"      | "#b39af2"      | "#c48a5c"     | "#2b2530"     | :parting
  edie          | "Edie"     | "#8fd180"      | "#f6d5bb"     | "#d9d6d2"     | :curls
  finn          | "Finn"     | "#f291bf"      | "#f6d0b1"     | "#d9772f"     | :parting
  gus           | "Gus"      | "#7fa8f5"      | "#edbf9b"     | "#9b9793"     | :fringe
  hana          | "Hana"     | "#f5a45b"      | "#f0cba4"     | "#2b2530"     | :bun
  ines          | "Ines"     | "#5fd1b0"      | "#d39d6e"     | "#53301f"     | :parting
  jude          | "Jude"     | "#dd8fe3"      | "#f3c9a5"     | "#e0b95c"     | :fringe
  kofi          | "Kofi"     | "#cfd66b"      | "#93603f"     | "#261c1a"     | :curls
  lulu          | "Lulu"     | "#f28793"      | "#b97d52"     | "#47261c"     | :bun
}

pub type Haircut = bun | fringe | curls | parting

pub fn Guest.at(seat: Int) -> Guest { Guest.all[seat] }
