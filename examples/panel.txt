Lightest passing stack found: [0/0/45/-45/(0)]s
9 plies, 1.125 mm, 1.800 kg/m²
No lighter stack passes.

First to fail: ply 4 (-45°), by matrix tension in "cruise", with a margin of +5.9%.
Cooling alone uses up to 53% of a ply's strength.

ply  angle   margin  likely failure  load case
  1      0   +78.5%  matrix shear    landing
  2      0   +74.1%  matrix tension  landing
  3     45  +108.4%  matrix tension  cruise
  4    -45    +5.9%  matrix tension  cruise     <- first
  5      0   +62.0%  matrix tension  landing
  6    -45    +5.9%  matrix tension  cruise     <- first
  7     45   +77.0%  matrix shear    landing
  8      0   +51.2%  matrix tension  landing
  9      0   +47.9%  matrix tension  landing
