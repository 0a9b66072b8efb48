// Inputs for the tests. Every energy here is MADE UP, and says nothing about real RNA.

import ./energies { EnergyTable }

// Made-up energies of about the usual sizes, in hundredths of a kcal/mol.
pub fn made_up_table() -> EnergyTable {
  EnergyTable {
    stack: [
      [-101, -202, -203, -104, -55, -56],
      [-211, -312, -313, -214, -115, -116],
      [-221, -322, -323, -224, -125, -126],
      [-131, -232, -233, -134, -65, -66],
      [-41, -142, -143, -44, 15, 16],
      [-51, -152, -153, -54, 25, 26],
    ],
    stem_end: [40, 1, 2, 43, 54, 55],
    hairpin: [0, 0, 0, 500, 450, 470, 520],
    bulge: [0, 330, 360, 390],
    interior: [0, 0, 110, 150, 170, 210],
    asymmetry: [0, 30, 70],
    multiloop: 300,
    multiloop_stem: 20,
    multiloop_base: 7,
  }
}

// Reads a fold that's drawn like "((...))".
pub fn partners_of(drawing: Str) -> List<Size?> {
  var partners = List<Size?>.filled(drawing.size, none), open = List<Size>()
  for at, mark in drawing.bytes {
    if mark == '(' { open.push(at) }
    if mark == ')' {
      first = open.pop() else panic("the brackets are balanced")
      partners[first] = at
      partners[at] = first
    }
  }

  partners
}
