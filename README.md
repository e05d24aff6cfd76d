# Composite Layup Chooser

A sheet of carbon fiber is strong along its fibers and weak across them, so a panel's designer has to choose the direction of each layer, or *ply*. `layup` does that search. You give it the ply's properties, the angles that you permit, the curing temperature and the loads. It prints the lightest stack that it finds to carry those loads, and says which ply would fail first.

It uses classical lamination theory and the Hashin-Rotem failure criterion. It judges strength, and it judges buckling too if you give the panel's size, within [some limits](#limits-on-buckling). It doesn't judge deflection, delamination, moisture or fatigue. It adds no safety factor, so put yours in the loads.

## Running it
From this folder, build the command and run it on the example job:

    stet build -o tmp/layup
    tmp/layup examples/panel.json

It prints this report:

```text
Lightest passing stack found: [0/0/45/-45/(0)]s
9 plies, 1.125 mm, 1.800 kg/m²
No lighter stack passes.

First to fail: ply 4 (-45°), by matrix tension in "cruise", with a margin of +5.9%.
Cooling alone uses up to 53% of a ply's strength.

ply  angle   margin  likely failure  load case
  1      0   +78.5%  matrix shear    landing
  2      0   +74.1%  matrix tension  landing
  3     45  +108.4%  matrix tension  cruise
  4    -45    +5.9%  matrix tension  cruise     <- first
  5      0   +62.0%  matrix tension  landing
  6    -45    +5.9%  matrix tension  cruise     <- first
  7     45   +77.0%  matrix shear    landing
  8      0   +51.2%  matrix tension  landing
  9      0   +47.9%  matrix tension  landing
```

The stack is written from the top face to the middle, and then mirrored. A ply in parentheses is the middle one, and isn't repeated. A margin is how much a case's loads can grow, with the cooling stress unchanged, before that ply fails.

The search gives up after 200 plies, or after `--max-plies N`. A job of `-` is read from standard input. The exit code is 0 if a stack passes, 1 if none was found, 2 for bad input and 3 if the report couldn't be written. A closed pipe ends it with 141, as it does other commands.

If nothing passes, it says how close it came. If thicker stacks than the closest were tried, and cooling alone breaks them all, it says that too, since raising `--max-plies` is then unlikely to help. Stacks that twist too much don't count as tried there.

## The job file
A job is a JSON file with the members below. Start from [examples/panel.json](examples/panel.json).

| Member | Meaning |
|-|-|
| `ply` | This describes one cured ply, with the units in the names. Direction 1 is along the fibers. `xt` and `xc` are the strengths along them in tension and compression, `yt` and `yc` across them, and `s` in shear. All five are positive. |
| `angles` | These are the permitted angles, from -90 to 90 degrees, counterclockwise from x. List each slanted one with its opposite, or the job is refused. |
| `max_run` | This is the most plies of one angle in a row. |
| `outer_plies` | It's optional, and lists the angles of the plies on both faces, from the face inward. See [Outer plies](#outer-plies). |
| `cure_temperature_c` | The panel is free of stress at this temperature. Neither the room nor any case may be hotter, since the resin would be soft. If the panel is post-cured hotter, give that temperature as its cure. |
| `room_temperature_c` | The panel cools to this afterward. It's 20 if left out, so a cure below 20 needs it. |
| `panel` | It's optional, and has a `length_mm` along x and a `width_mm` along y, both from 1 to 100000. Without it, buckling isn't judged. |
| `load_cases` | Each has a `name`, and any of `nx`, `ny`, `nxy` in N/mm, `mx`, `my`, `mxy` in N·mm/mm, and `temperature_c`. A missing load is 0, and a missing temperature is the room's. Tension is positive, and a positive moment stretches ply 1. |

A name has to pick out one case. Ignoring spaces at either end, it can't be empty, the same as another case's, or "cooling to room temperature", which the report already uses. It can't have a control character either. Otherwise names are compared exactly, so "Gust" and "gust" differ.

## Outer plies
If what goes on the faces is already settled, list it from the face inward:

    "outer_plies": [45, -45]

The stack then starts with just those plies, and ends with them in reverse. The search chooses what goes between, which may be nothing. The faces never share a ply, so this list means at least 4 plies. They're weighed, loaded and listed like any others. "Lightest", "No lighter stack passes" and "The closest" then speak only of stacks that have them.

Each entry is a number from -90 to 90 with at most four decimal places, and -90 is the same as 90. An angle may come more than once, and an empty list is the same as none.

The other rules still cover the whole stack. The outer plies needn't be balanced themselves, since the search adds the opposite plies inside. But each angle has to be in `angles`, and they count toward `max_run`. If that or `--max-plies` leaves no stack to try, nothing is found, and the last line says why.

## Buckling
Thin panels buckle long before they crack. [examples/bay.json](examples/bay.json) is the job above with one more member, and it needs 28 plies in place of 9:

    "panel": { "length_mm": 500, "width_mm": 150 }

Its [report](examples/bay.txt) begins:

```text
Lightest passing stack found: [45/-45/45/-45/-45/-45/45/45/45/-45/45/-45/90/0]s
28 plies, 3.500 mm, 5.600 kg/m²
Above 19 plies, not every stack was tried, so one may have been missed.

Buckles in "landing", with a margin of +2.1%, before any ply fails.
First to fail: ply 13 (90°), by matrix tension in "cruise", with a margin of +36.8%.
Cooling alone uses up to 60% of a ply's strength.
```

A case can buckle the panel if its `nx` or `ny` is negative, or its `nxy` isn't 0. Moments and cooling don't count. If no case can, the report says so, and the stack is the same as without a panel. Otherwise a stack needs two more things to pass:
- **A buckling factor of at least 1 in every case.** That's how many times the case's load the panel is trusted to carry. It's 0.95·(1 − T)·f, where T is the twist, and f solves f/C + (f/S)² = 1. C is the factor for `nx` and `ny`, in the worst numbers of half-waves, and S is the factor for `nxy` on an endless strip, times (1 − T).
- **A twist of at most 0.2.** Twist is the greater of |D16|/(D11³·D22)^¼ and |D26|/(D11·D22³)^¼, where D is the bending stiffness. The formulas can't judge a stack that twists more as it bends. Any compression or shear brings in this limit, however small it is, so round such traces in exported loads to 0.

### Limits on buckling
The buckling factor is still an estimate, for thin, flat panels whose edges are all simply supported. The reduction by 0.95·(1 − T) covers the formulas' error, so it's no safety factor for your loads. The formulas are cautious in shear on squarish panels.

If the panel's shorter side is less than 40 times the stack's thickness, this comes just below the "Buckles in" line. It changes neither the stack nor the exit code. If it surprises you, check that the panel's size is in millimeters.

    The panel's shorter side is under 40 times its thickness, so it may buckle sooner.

## The search
It tries one ply, then two, and so on, and prints the strongest stack that it finds at the first thickness that passes. If a case can buckle the panel, that's the one whose lesser factor, buckling or its weakest ply's, is greatest. If those tie within a billionth, the other factor decides. While there are few enough ways to choose the angles, it covers every stack. With 0, ±45 and 90, that's up to 19 plies if a case has a moment or can buckle the panel, and otherwise over 200. With outer plies, it's up to 19 between them, whatever the loads. Beyond that it uses simulated annealing, and says that it may have missed a lighter stack. The same job always gives the same answer.

Common jobs take from milliseconds to a few seconds, even with a thousand load cases. That's because a stack is first checked in the few cases that have limited others like it, and in all of them only if it may be the best so far. Jobs far beyond a thousand cases or sixty plies may take over ten seconds. Permitting every whole degree, or needing hundreds of plies, can take a minute or more.

## What's proved, and what's tested
In short, the rules on a stack and the logic of the search are proved. The mechanics, and the text that goes in and comes out, are only tested.

### What passing means
A ply's *load factor* is how many times a case's load it can carry. A stack *passes* if all of these are true:
- It's symmetric and balanced, and it keeps to your angles, run limit and outer plies.
- The computed load factor is at least 1 at both faces of every ply, in every load case, with the cooling stress included.
- In each case that can buckle your panel, the computed buckling factor is at least 1, and the computed twist is at most 0.2.

A factor that's short of 1 by at most 1e-13 counts as 1.

### Checked on every run
Whatever the search finds goes through a separate, final check, and is proposed only if it passes. That check is proved to accept every stack that passes, and no other.

### Proved for every job
**Your job**
- The search is given just what was decoded from your file, and one more case for cooling to room temperature.
- No stack is judged at a temperature above its cure. A job is refused for its temperatures if the room or a case is hotter than the cure, and only then.
- No two cases in a report have the same name, counting the cooling case and ignoring spaces at either end. No name is empty or has a control character. A job is refused for its names only if they break those rules.

**The stack**
- A proposed stack is exactly symmetric, has equal numbers of plies at opposite slanted angles, and uses only permitted angles. No run is over your limit, even across the middle.
- It has your outer plies on both faces, in their order, and the faces share none of them.
- No stack that keeps those rules is refused as breaking them.
- A ply never passes if its computed cooling stress alone meets the failure criterion.

**The report**
- When it says "No lighter stack passes", none does, in any order of any permitted angles between the outer plies.
- When it says "Above N plies, not every stack was tried", no stack of up to N plies passes.
- Each ply is given its least load factor, over both its faces and all the cases. The case and the manner of failure belong to that factor.
- No ply has a lower load factor than the one that's named as failing first, even when nothing passes.
- A stack is given its least buckling factor over the cases that can buckle the panel. The case that's named has that factor, apart from rounding.
- It says "No load case can buckle the panel" only if none can.
- A margin of up to 9999% is rounded down to a whole tenth of a percent, apart from a float's last digits.

The proofs are about the factors and the twist as they're computed in floating point, and don't show that those numbers are right. They start once the JSON has been decoded, and end before numbers are put into text. They cover runs that finish, so they don't rule out a crash or a long wait.

### Only tested
Most of these tests use a *model*, which is a slow and separate version of the rules and the mechanics.

- **The stresses and the manner of failure** are compared with textbook values, and with the model on generated stacks, loads and plies. Plies of extreme proportions are only tested alone, against the exact answer.
- **The twist and the buckling factor** are compared with textbook values, and with the model on panels of 15 to 350 mm, in every number of half-waves that could matter. Extreme panels and loads get only a few checks. The panels that are proposed for generated jobs also have to keep their margins in a Rayleigh-Ritz solution of the plate, which uses none of the same formulas.
- **That the search finds a stack, and the strongest of its weight,** is tested by trying every stack in the model, up to about a dozen plies. So is the choice of "The closest". Annealing promises no best answer, and is compared with trying every order on a few fixed jobs.
- **The search's reach and speed** are tested on fixed jobs. That covers how thick a stack can be before it stops trying every one, how long a thousand load cases take, and that their order doesn't change the stack.
- **Reading the job** is tested on examples. That covers decoding the JSON, the other reasons for refusing a job, and which member a refusal names.
- **The printed text** is read back for generated jobs, and each statement is held to the model. That covers the warning of a thick panel, and every reason that's given when nothing passes.

To run the proofs and all of the tests:

    stet prove --thorough
    stet test --thorough --scripts
