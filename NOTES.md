# Notes

## Open questions about the spec
- **What does "survives" mean?** The spec names no failure criterion. We use Hashin-Rotem, because it names the manner of failure and never allows more than a stated strength. The first matrix crack counts as failure.
- **Does a load include bending?** We take it that it may, so the order of the plies matters.
- **Does a panel that's only loaded hot still cool down?** We take it that it does. Every stack also has to survive unloaded at room temperature, and unloaded at each case's temperature.
- **Does permitting 45° permit -45°?** We don't assume so. A job that lists one without the other is refused.

## Rules that must always hold
1. A proposed stack is exactly symmetric about its middle.
2. It has as many plies at each slanted angle as at the opposite one.
3. It never has more plies of one angle in a row than I allowed, even across the middle.
4. It uses only the angles that I permitted.
5. Every ply survives every load case, including cooling stress.
6. A printed margin is never more than the ply really has.
7. I'm told that nothing lighter passes only if that's so.
