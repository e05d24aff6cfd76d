# Notes

## Open questions about the spec
None.

## Rules that must always hold
1. A proposed stack can be built as I asked. It's exactly symmetric, has as many plies at each slanted angle as at the opposite one, uses only the angles that I permitted, and never has a longer run of one angle than I allowed, even across the middle. My outer plies are on both faces, in my order, with no ply shared between the faces, and they count in all of those rules.
2. A proposed stack carries every load case, however many there are. Every ply survives, including the cooling stress. If a case can buckle my panel, the twist is at most 0.2, and the panel doesn't buckle in any number of half-waves, by the reduced buckling factor that README.md defines.
3. A printed margin is never more than the ply really has, or than the panel has against buckling.
4. I'm told that nothing lighter passes only if that's so, in any order of the plies between my outer ones.
5. I'm told that cooling breaks every thicker stack that was tried only if that's so.
6. No stack is ever judged at a temperature above its cure.
7. A name in the report picks out exactly one load case.
8. A job of a thousand load cases and some fifty plies takes seconds, about ten at most, in any order of its cases.

## Other rules that a user would notice
### Passing and ranking
- A ply fails at its first crack. A margin of exactly 0 passes.
- A stack also has to survive unloaded, at each case's temperature as well as the room's, and "Cooling alone" covers them all. So a ply that cooling alone would break fails, even if the load would relieve that stress.
- The limit on twist has no allowance for rounding.
- A stack may have an odd number of plies, and then its middle one is at 0° or 90°. With a `max_run` of 1, every stack is odd. If every angle is slanted, plies come in fours.
- Each stack is compared with the best so far. The billionth within which two of them tie is a share of the smaller factor, and a stack that passes never ties with one that doesn't.
- With more than seven load cases, annealing is steered by the few that have lately mattered. So a stack that comes with the warning may change when even a mild case is added, and may be a ply heavier than if every case steered the search.

### The report
- A margin over 9999% prints as `>9999%`. A load as small as 1e-170 may print as "no load".
- A matrix failure is called shear if shear uses more of its strength than the stress across the fibers does.
- If several plies tie to fail first, the table marks them all, and the summary names one.
- Cases whose buckling factors differ only by rounding (1e-13 of the least) tie, and the first is named.
- A panel's side that's short of 40 times its thickness only by rounding (under 1e-15 of it) gets no warning.
- The warning that a stack may have been missed is sometimes needless. With outer plies, it never starts earlier than it would for the same job with a moment and without them.

### When nothing passes
- Standard output stays empty, and the message goes to standard error.
- If cooling alone breaks every stack, leaving out those that twist too much, there's no closest, and nothing is added about thicker ones.
- If every angle is slanted and no stack can be built, the message blames a `max_run` of 1, and otherwise says that at least 4 plies are needed.
- If no stack can be built around the outer plies, the last line gives the first of these that applies: they alone are over `--max-plies`; one has an angle that isn't permitted; `max_run` allows no stack of any thickness; balancing them is over `--max-plies`; `max_run` calls for more plies.

### Reading a job
- An unknown member is refused, so that a misspelled load isn't taken as zero.
- In `angles`, -90° is the same as 90°, a repeated angle counts once, and an angle has at most four decimal places. One that's in quotes is accepted there, but not in `outer_plies`.
- A job that's hotter than its cure is refused by naming the room if that's too hot, and otherwise the first such case. A job with bad names is refused by naming the first such case.
- Any Unicode space at either end of a name is ignored in comparing it, but is still printed. Names that only look alike, through a zero-width space or a Cyrillic letter, are accepted. So is a name that's just a zero-width space.
- A tab or a line break is a control character, even at the end of a name. So are text direction marks, and anything else that the report would have to replace with U+FFFD.
- So that the arithmetic stays accurate, a job is refused if a number is beyond ±1e12, a property that must be positive is under 1e-12, or the ply's stiffnesses are about a billion times apart. It's also refused if that ratio, times the ratio of a case's stress to the ply's least strength, is over about 1e12. Real plies are near 1e3.
