# Composite Layup Chooser

`layup` searches stacks of fiber plies for a light panel that carries its loads, and reports which ply would fail first. It uses classical lamination theory and the Hashin-Rotem failure criterion. It judges strength only, and not buckling, deflection, delamination, moisture or fatigue. It adds no safety factor, so put yours in the loads.

    stet build -o tmp/layup
    tmp/layup examples/panel.json

```text
Lightest passing stack found: [0/0/45/-45/(0)]s
9 plies, 1.125 mm, 1.800 kg/m²
No lighter stack passes.

First to fail: ply 4 (-45°), by matrix tension in "cruise", with a margin of +5.9%.
Cooling alone uses up to 53% of a ply's strength.

ply  angle   margin  likely failure  load case
  1      0   +78.5%  matrix shear    landing
  2      0   +74.1%  matrix tension  landing
  3     45  +108.4%  matrix tension  cruise
  4    -45    +5.9%  matrix tension  cruise     <- first
  5      0   +62.0%  matrix tension  landing
  6    -45    +5.9%  matrix tension  cruise     <- first
  7     45   +77.0%  matrix shear    landing
  8      0   +51.2%  matrix tension  landing
  9      0   +47.9%  matrix tension  landing
```

The stack is written from the top face to the middle, and then mirrored. A ply in parentheses is the middle one, and isn't repeated. A margin is how much a case's loads can grow, with the cooling stress unchanged, before that ply fails.

The search gives up after 200 plies, or after `--max-plies N`. A job of `-` is read from standard input. The exit code is 0 if a stack passes, 1 if none was found, 2 for bad input and 3 if the output was lost.

## The job file
Start from [examples/panel.json](examples/panel.json).

| Member | Meaning |
|-|-|
| `ply` | One cured ply, with the units in the names. Direction 1 is along the fibers. `xt` and `xc` are the strengths along them in tension and compression, `yt` and `yc` across them, and `s` in shear. All five are positive. |
| `angles` | The permitted angles, from -90 to 90 degrees, counterclockwise from x. List each slanted one with its opposite. |
| `max_run` | The most plies of one angle in a row. |
| `cure_temperature_c` | The temperature at which the panel is free of stress. |
| `room_temperature_c` | What it cools to afterward. It's 20 if left out. |
| `load_cases` | Each has a `name`, and any of `nx`, `ny`, `nxy` in N/mm, `mx`, `my`, `mxy` in N·mm/mm, and `temperature_c`. A missing load is 0, and a missing temperature is the room's. Tension is positive, and a positive moment stretches ply 1. |

## The search
It tries one ply, then two, and so on, and prints the strongest stack that it finds at the first thickness that passes. While there are few enough stacks, it covers them all. With 0, ±45 and 90, that's up to 19 plies if a case has a moment, and over 200 if none does. Beyond that it uses simulated annealing, and says that it may have missed a lighter stack. The same job always gives the same answer.

Common jobs take from milliseconds to a few seconds. Permitting every whole degree, or needing hundreds of plies, can take a minute or more.

## What's proved, and what's tested
**Proved:** every stack that the program builds is exactly symmetric, has equal numbers of plies at opposite slanted angles, uses only permitted angles, and has no run over the limit, even across the middle.

**Checked on every run, by a check that's proved:** the search returns a stack only if each ply's computed load factor is at least 1 in every load case. The factor that it reports for a ply is no more than that ply's in any case.

**Only tested:**
- Computing those load factors: the stiffness matrices, the cooling stress and the failure criterion. They're compared with textbook values, and with a separate model on generated stacks and loads.
- That the lightest stack is found, and that "No lighter stack passes" is true. Thin stacks are compared with trying every one in the model.
- Reading the job, naming the manner of failure, and printing the report.
