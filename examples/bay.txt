Lightest passing stack found: [45/-45/45/-45/-45/-45/45/45/45/-45/45/-45/90/0]s
28 plies, 3.500 mm, 5.600 kg/m²
Above 19 plies, not every stack was tried, so one may have been missed.

Buckles in "landing", with a margin of +2.1%, before any ply fails.
First to fail: ply 13 (90°), by matrix tension in "cruise", with a margin of +36.8%.
Cooling alone uses up to 60% of a ply's strength.

ply  angle   margin  likely failure     load case
  1     45  +149.7%  matrix tension     cruise
  2    -45  +108.2%  matrix tension     cruise
  3     45  +149.7%  matrix tension     cruise
  4    -45  +108.2%  matrix tension     cruise
  5    -45  +108.2%  matrix tension     cruise
  6    -45  +108.2%  matrix tension     cruise
  7     45  +149.7%  matrix tension     cruise
  8     45  +149.7%  matrix tension     cruise
  9     45  +149.7%  matrix tension     cruise
 10    -45  +108.2%  matrix tension     cruise
 11     45  +143.7%  matrix shear       landing
 12    -45  +108.2%  matrix tension     cruise
 13     90   +36.8%  matrix tension     cruise     <- first
 14      0  +128.7%  fiber compression  landing
 15      0  +124.2%  fiber compression  landing
 16     90   +36.8%  matrix tension     cruise     <- first
 17    -45  +108.2%  matrix tension     cruise
 18     45  +108.7%  matrix shear       landing
 19    -45  +100.2%  matrix shear       landing
 20     45  +100.4%  matrix shear       landing
 21     45   +96.6%  matrix shear       landing
 22     45   +92.8%  matrix shear       landing
 23    -45   +85.2%  matrix shear       landing
 24    -45   +81.8%  matrix shear       landing
 25    -45   +78.5%  matrix shear       landing
 26     45   +79.2%  matrix shear       landing
 27    -45   +72.3%  matrix shear       landing
 28     45   +73.1%  matrix shear       landing
