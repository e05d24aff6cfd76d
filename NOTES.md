# Notes

## Open questions about the spec
None.

## Rules that must always hold
1. A proposed stack is exactly symmetric about its middle.
2. It has as many plies at each slanted angle as at the opposite one, counting my outer plies.
3. It never has more plies of one angle in a row than I allowed, even across the middle, or in or next to my outer plies.
4. It uses only the angles that I permitted, in my outer plies too.
5. Every ply survives every load case, including cooling stress.
6. A printed margin is never more than the ply really has, or than the panel has against buckling.
7. I'm told that nothing lighter passes only if that's so, in any order of the plies between my outer ones.
8. No stack is ever judged at a temperature above its cure.
9. A name in the report picks out exactly one load case.
10. A stack that's proposed for a panel doesn't buckle in any load case, however many there are, in any number of half-waves. That's judged by the formulas' factor times 0.95·(1 − twist), which is the buckling factor everywhere. If any case can buckle the panel, the stack's twist is at most 0.2.
11. Buckling has no effect on the answer to a job without a panel, or on how long it takes.
12. Every proposed stack has my outer plies on both faces, in my order from the face inward. The two faces never share a ply.
13. Outer plies have no effect on the answer to a job without them, or on how long it takes.
14. I'm told that cooling breaks every thicker stack that was tried only if that's so.
15. A job of a thousand load cases and some fifty plies takes seconds, about ten at most, in any order of its cases.

## Other rules that a user would notice
- Hashin-Rotem decides whether a ply survives, and the first crack is failure.
- A load may include bending, and then the order of the plies matters.
- A stack also has to survive unloaded, at room temperature and at each case's.
- A job that lists a slanted angle without its opposite is refused.
- A load factor that's short of 1 by at most 1e-13 passes, and so does a buckling factor. The limit on twist has no such allowance.
- A panel's side that's short of 40 times its thickness only by rounding (under 1e-15 of it) gets no warning.
- If a case can buckle the panel, two stacks tie when their lesser factors differ by at most a billionth of the smaller. But a stack that passes always beats one that doesn't. Each stack is compared with the best so far.
- Cases whose buckling factors differ only by rounding (1e-13 of the least) tie, and the first is named.
- A stack may have an odd number of plies, and then its middle one is at 0° or 90°. With a `max_run` of 1, every stack is odd. If every angle is slanted, plies come in fours.
- A margin of exactly 0 passes. Margins are rounded down, and one over 9999% prints as `>9999%`.
- A ply that cooling alone would break fails, even if the load would relieve that stress.
- A matrix failure is called shear if shear uses more of its strength than the stress across the fibers does.
- If several plies tie to fail first, the table marks them all, and the summary names one.
- If nothing passes, standard output stays empty, and standard error says how close the search came. If every angle is slanted and no stack can be built, it blames a `max_run` of 1, and otherwise says that at least 4 plies are needed.
- If no stack can be built around the outer plies, the last line gives the first of these that applies: they alone are over `--max-plies`; one has an angle that isn't permitted; `max_run` allows no stack of any thickness; balancing them is over `--max-plies`; `max_run` calls for more plies.
- "Cooling alone" is to any case's temperature, as well as the room's. If it breaks every stack, there's no closest, and nothing is added about thicker ones.
- When a case can buckle the panel, "Every stack that was tried breaks from cooling alone" leaves out the stacks that twist too much.
- The order of the load cases doesn't change the stack. With more than seven of them, annealing is steered by the few that have lately mattered, so adding even a mild case may change a stack that comes with the warning.
- The warning that a stack may have been missed is sometimes needless. With outer plies, it never starts earlier than it would for the same job with a moment and without them.
- A load as small as 1e-170 may print as "no load". But any compression or shear, however small, can buckle a panel, and so brings in the limit on twist.
- -90° is the same as 90°, an angle that's repeated in `angles` counts once, and an angle has at most four decimal places. One that's in quotes is accepted in `angles`, but not in `outer_plies`.
- A job that's hotter than its cure is refused by naming the room if that's too hot, and otherwise the first such case.
- A job with bad names is refused by naming the first such case. Any Unicode space at either end of a name is ignored in comparing it, but is still printed.
- Names that only look alike, through a zero-width space or a Cyrillic letter, are accepted. So is a name that's just a zero-width space.
- A tab or a line break is a control character, even at the end of a name. So are text direction marks, and anything else that the report would have to replace with U+FFFD.
- An unknown member in the job is refused, so that a misspelled load isn't taken as zero.
- So that the arithmetic stays accurate, a job is refused if a number is beyond ±1e12, a property that must be positive is under 1e-12, or the ply's stiffnesses are about a billion times apart. It's also refused if that ratio, times the ratio of a case's stress to the ply's least strength, is over about 1e12. Real plies are near 1e3.
