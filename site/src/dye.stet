// The thread's colors. They're all dark, and the rules take no notice of them.
import math { tau }
import shading { Rgb, cos, rgb }

// A dye wanders between three shades along the thread's length. They're in sRGB values.
pub table Dye | label: Str | swatch: Literal | first: Rgb            | second: Rgb           | third: Rgb {
  soot        | "Soot"     | "#34343f"       | rgb(0.05, 0.05, 0.08) | rgb(0.07, 0.06, 0.07) | rgb(0.03, 0.04, 0.09)
  indigo      | "Indigo"   | "#2a3f9c"       | rgb(0.02, 0.06, 0.32) | rgb(0.04, 0.02, 0.16) | rgb(0, 0.13, 0.36)
  madder      | "Madder"   | "#96202c"       | rgb(0.36, 0.01, 0.05) | rgb(0.16, 0, 0.05)    | rgb(0.4, 0.08, 0.01)
  peacock     | "Peacock"  | "#0b7c80"       | rgb(0, 0.24, 0.2)     | rgb(0.03, 0.04, 0.26) | rgb(0, 0.17, 0.16)
  bramble     | "Bramble"  | "#7a2678"       | rgb(0.12, 0.01, 0.24) | rgb(0.36, 0.01, 0.16) | rgb(0.03, 0.04, 0.24)
}

// The color of the thread where it's used for this chord.
pub fn Dye.color_at(self, chord: Int) -> Rgb {
  angle = F32(chord) / 700 * tau
  (
    @first * (1 + cos(angle)) + @second * (1 + cos(angle - tau / 3))
      + @third * (1 + cos(angle + tau / 3))
  ) / 3
}
