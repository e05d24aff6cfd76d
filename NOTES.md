# Notes

## Open questions about the spec
- **Should names that only look alike be refused?** We accept them, since names are compared exactly. So "gust" differs from "gust" with a zero-width space in it, or with a Cyrillic letter, though a terminal may draw them the same. A name that's just a zero-width space is accepted too.

## Rules that must always hold
1. A proposed stack is exactly symmetric about its middle.
2. It has as many plies at each slanted angle as at the opposite one.
3. It never has more plies of one angle in a row than I allowed, even across the middle.
4. It uses only the angles that I permitted.
5. Every ply survives every load case, including cooling stress.
6. A printed margin is never more than the ply really has.
7. I'm told that nothing lighter passes only if that's so.
8. No stack is ever judged at a temperature above its cure.
9. A name in the report picks out exactly one load case.

## Other rules that a user would notice
- Hashin-Rotem decides whether a ply survives, and the first crack is failure.
- A load may include bending, and then the order of the plies matters.
- A stack also has to survive unloaded, at room temperature and at each case's.
- A job that lists a slanted angle without its opposite is refused.
- A load factor that's short of 1 by at most 1e-13 passes.
- A stack may have an odd number of plies, and then its middle one is at 0° or 90°. With a `max_run` of 1, every stack is odd. If every angle is slanted, plies come in fours.
- A margin of exactly 0 passes. Margins are rounded down, and one over 9999% prints as `>9999%`.
- A ply that cooling alone would break fails, even if the load would relieve that stress.
- A matrix failure is called shear if shear uses more of its strength than the stress across the fibers does.
- If several plies tie to fail first, the table marks them all, and the summary names one.
- If nothing passes, standard output stays empty, and standard error says how close the search came. If every angle is slanted and no stack can be built, it blames a `max_run` of 1, and otherwise says that at least 4 plies are needed.
- The warning that a stack may have been missed is sometimes needless.
- A load as small as 1e-170 may print as "no load".
- -90° is the same as 90°, a repeated angle counts once, and an angle has at most four decimal places.
- A job that's hotter than its cure is refused by naming the room if that's too hot, and otherwise the first such case.
- A job with bad names is refused by naming the first such case. Any Unicode space at either end of a name is ignored in comparing it, but is still printed.
- A tab or a line break is a control character, even at the end of a name. So are text direction marks, and anything else that the report would have to replace with U+FFFD.
- An unknown member in the job is refused, so that a misspelled load isn't taken as zero.
- So that the arithmetic stays accurate, a job is refused if a number is beyond ±1e12, a property that must be positive is under 1e-12, or the ply's stiffnesses are about a billion times apart. It's also refused if that ratio, times the ratio of a case's stress to the ply's least strength, is over about 1e12. Real plies are near 1e3.
