# Notes

## Open questions about the spec
- **What does "survives" mean?** The spec names no failure criterion. We use Hashin-Rotem, because it names the manner of failure and never allows more than a stated strength. The first matrix crack counts as failure.
- **Does a load include bending?** We take it that it may, so the order of the plies matters.
- **Does a panel that's only loaded hot still cool down?** We take it that it does. Every stack also has to survive unloaded at room temperature, and unloaded at each case's temperature.
- **Does permitting 45° permit -45°?** We don't assume so. A job that lists one without the other is refused.
- **Does a ply that's loaded exactly to its strength survive?** We take it that it does. Rounding can put its load factor on either side of 1, so one that's short by at most 1e-13 counts as 1.
- **May a case, or the room, be hotter than the cure?** We accept it, with the same ply properties, and the report still calls its thermal stress "cooling". Real resin softens there, so it could be refused instead.
- **Must load cases have different names?** We accept repeated and empty names, and then the report doesn't show which case is meant. They could be refused, or numbered.

## Rules that must always hold
1. A proposed stack is exactly symmetric about its middle.
2. It has as many plies at each slanted angle as at the opposite one.
3. It never has more plies of one angle in a row than I allowed, even across the middle.
4. It uses only the angles that I permitted.
5. Every ply survives every load case, including cooling stress.
6. A printed margin is never more than the ply really has.
7. I'm told that nothing lighter passes only if that's so.

## Other rules that a user would notice
- A stack may have an odd number of plies, and then its middle one is at 0° or 90°. With a `max_run` of 1, every stack is odd. If every angle is slanted, plies come in fours.
- A margin of exactly 0 passes. Margins are rounded down, and one over 9999% prints as `>9999%`.
- A ply that cooling alone would break fails, even if the load would relieve that stress.
- A matrix failure is called shear if shear uses more of its strength than the stress across the fibers does.
- If several plies tie to fail first, the table marks them all, and the summary names one.
- If nothing passes, standard output stays empty, and standard error says how close the search came.
- -90° is the same as 90°, a repeated angle counts once, and an angle has at most four decimal places.
- An unknown member in the job is refused, so that a misspelled load isn't taken as zero.
- So that the arithmetic stays accurate, a job is refused if a number is beyond ±1e12, a property that must be positive is under 1e-12, or the ply's stiffnesses are about a billion times apart. It's also refused if that ratio, times the ratio of a case's stress to the ply's least strength, is over about 1e12. Real plies are near 1e3.
