# Reviews

## 2027-01-08, second review, at 3ded73a
The code is the same as in the first review, below, so its bug and its questions are still open. I found one more long wait. I also found that the ticket's buckling formulas can pass a panel that buckles at 92% of its load, which is question 1.

### Bug: a job with many load cases takes minutes without outer plies or a panel too
**Input.** The first review's 1,000 cases, without outer plies. One job permits every 15°. The other keeps 0, ±45 and 90, and has one small moment.

```sh
python3 - <<'END'
import json
job = json.load(open("examples/panel.json"))
job["load_cases"] = [
    {"name": f"c{i}", "nx": i * 37 % 3001 - 1500, "ny": i * 53 % 1501 - 750, "nxy": i * 71 % 1001 - 500}
    for i in range(1000)
]
json.dump({**job, "angles": list(range(-75, 91, 15))}, open("tmp/steps.json", "w"))
job["load_cases"][0]["mx"] = 1
json.dump(job, open("tmp/moment.json", "w"))
END
time tmp/main tmp/steps.json
time tmp/main tmp/moment.json
```

**Right answer.** 52 and 55 plies, in seconds. README.md warns of a minute or more only for every whole degree, hundreds of plies, or a panel with a thousand cases. Seconds would do: given just c0, c564, c648 and c651, the first job gets 52 plies in 2.8 s. Given just c0, c648 and c651, the second gets 55 in 1.4 s. In a separate model, both stacks pass all 1,000 cases, with the same margins as the long runs print.

**What it did.** It took 262 s and 141 s on an idle machine. With 0, ±45 and 90 and no moment, the job takes 1.4 s.

### For the owner to decide
Each job is examples/panel.json, with the members shown.
1. **Should the buckling formulas be more cautious, or the warning about them stronger?** README.md says, as the ticket asked, that they "can be several percent high for a stack near the twist limit". They can be over 10% high, and they can be high far from that limit. The report gives no warning, and doesn't print the twist. Each panel below is proposed as passing, and buckles below its load:

   | Panel, mm | `outer_plies` | The one case | Stack | Twist | Printed margin | Buckles at |
   |-|-|-|-|-|-|-|
   | 1500 by 150 | [45, 0, -45, 90] | `nx` -18, `nxy` 9 | [45/0/-45/90/90/(0)]s | 0.19 | +3.2% | 92% |
   | 1000 by 150 | [45, 0] | `nx` -17, `ny` -5, `nxy` 34 | [45/0/90/-45/90/-45/45]s | 0.14 | +1.8% | 92% |
   | 1500 by 150 | [0] | `nx` -14.5, `nxy` 11.4 | [0/90/45/-45/90/(90)]s | 0.05 | +1.0% | 97% |
   | 600 by 300 | none | `nx` -8.9 | [45/-45/45/-45/45/-45]s | 0.18 | +1.1% | 99% |

   The last column is a Rayleigh-Ritz solution of the same thin, simply supported plate, with D16 and D26 kept. That method can only err on the high side. Polynomials and a sine series agree within 0.5%, and the polynomials give the textbook values for a square metal plate. The printed margins are just what the ticket's formulas give, so I don't count this as a bug. But rules 6 and 10 in NOTES.md hold only for those formulas.

   The worst are long panels of few plies, with outer plies, in compression and shear together. The sign of the shear matters, and the formulas ignore it: with `nxy` -9, the first stack carries 123%. Of 664 mixed panels, 96 had a factor that was over 1% too high, and 6 buckled below their load. Of 2,922 long ones in shear, 71 were over 5% too high, the worst by 14%, and 11 buckled below their load.
2. **Should a panel that's given in meters be refused?** This is the first review's question 1, at its extreme. A `length_mm` of 1.5 and a `width_mm` of 1.2 get 9 plies, with a buckling margin of >9999% and no warning, though that stack is 1.125 mm thick.
3. **Is a miss of 14% small enough for annealing?** This is twice the first review's worst, in plies. Take a ply with `e1_gpa` 181, `e2_gpa` 10.3, `g12_gpa` 7.17, `nu12` 0.28, expansions of 0.02 and 22.5, and strengths of 1500, 1500, 40, 246 and 68, cured at 180 °C. Permit every 15°, with `max_run` 4 and outer plies [-15, -75, -60, -75]. The cases are `nx` -180 and `ny` -224 at -20 °C; `nx` 10 and `ny` -277; and `ny` -170. It gets 66 plies, with the warning. With x and y swapped throughout, it gets 58.

### What I tried
- 3,586 proposed panels, against the plate solution in question 1.
- 200 jobs with outer plies and no moment, with a limit of 90 plies. I tried every mix of the six thicknesses below each answer in a new model, and none that can be built passes.
- 900 jobs, each run again with x and y swapped and its angles and cases reordered. They had seven materials, including aramid and a fabric, and 13 sets of angles. Five pairs differed in weight: four by one ply, and the one in question 3.
- 900 jobs with outer plies that are cold or lopsided, each run again with 12 to 180 angles. Three came out a ply heavier, and none lost its stack.
- Every stack from those last three sets keeps the rules, and its plies survive in the new model.
- The command line: odd, repeated and huge values of `--max-plies`, and odd file names. Also a huge `max_run`, angles a ten-thousandth from 0 and 90, loads of -0, and names that resemble the report or have joiners or half a surrogate pair.

## 2027-01-08, at ac3b1fe (after outer plies)
There's one bug, a long wait. I found no unsafe stack, overstated margin, false "No lighter stack passes" or crash.

### Bug: outer plies make a job with many load cases take minutes
**Input.** The example's ply, angles and `max_run`, with outer plies, 1,000 cases, no moment and no panel:

```sh
python3 - > tmp/many.json <<'END'
import json
job = json.load(open("examples/panel.json"))
job["outer_plies"] = [45, -45]
job["load_cases"] = [
    {"name": f"c{i}", "nx": i * 37 % 3001 - 1500, "ny": i * 53 % 1501 - 750, "nxy": i * 71 % 1001 - 500}
    for i in range(1000)
]
print(json.dumps(job))
END
time tmp/main tmp/many.json
```

**Right answer.** 55 plies, in seconds. The ticket says that with outer plies, "Jobs of 20 to 60 plies at 0, ±45 and 90 should still take seconds." README.md allows a minute for a thousand cases only with a panel. Without `outer_plies`, this job takes 1.2 s, and gives 55 plies with a margin of +1.2%.

**What it did.** It took 113 s on an idle machine, to reach the same weight and margin. The first 100 cases alone take 12 s. A job with 1,000 random cases took 145 s, against 1.6 s.

### For the owner to decide
These are gaps that README.md or NOTES.md names. Each job is examples/panel.json, with the members shown.
1. **Should the report warn of a panel that's too thick for the buckling formulas?** A 300 by 60 mm panel, with one case of `nx` -3000, gets 31 plies and a buckling margin of +7.0%. It's only 15 times as wide as it's thick. A rough correction for shear through the thickness, with a modulus of 5 GPa, takes off 9%, so it may buckle below its load. README.md says "thin" without a figure, and the report says nothing.
2. **Must outer plies be in `angles`?** This is the open question in NOTES.md. `"outer_plies": [30, -30]` finds nothing, though the ticket allows any entry from -90 to 90. So there's no way to ask for 45/-45 on the faces and just 0 and 90 inside.
3. **Should a trace of shear bring in the limit on twist?** A 500 by 150 mm panel, with outer plies [45, -45] and one case of `nx` 40, gets 4 plies. Add an `nxy` of 1e-9, as exported loads may have, and it gets 8, with a buckling margin of >9999%. That follows the ticket, but the report doesn't say that twist doubled the weight.
4. **Are annealing's misses small enough?** It missed a lighter stack in at least 10 of 505 thicker jobs, by up to 4 plies (88 where 84 pass). Here's one with the usual angles: `angles` [0, 90, -45, 45], `max_run` 4, outer plies [45, -45], a case of `nx` -120 and `ny` 695, and one of `nx` 175, `ny` 711, `nxy` 607 and `mx` -621 at -20 °C. It gets 57 plies, with the warning. With outer plies [45, -45, 0, 0, 45, 45, 45, 45], it gets 56.

### What I tried
- 3,000 random jobs of up to 13 plies, against a new model that tries every stack. They mixed four materials, moments, temperatures, panels and outer plies. The weight, the ranking, every margin and the closest stack's share of its load all agreed.
- 700 thicker jobs, with up to 36 angles. Each of the 505 stacks that were proposed keeps the rules and passes in that model. To find misses, I ran them again with fewer angles, and with the start of the answer as outer plies.
- 150 cold jobs, down to -253 °C, with up to 180 angles. Permitting fewer angles never found a lighter stack.
- 1,500 long, lopsided lists of outer plies. Each got the thinnest stack that can be built, if there is one.
- 150 jobs without outer plies. They print what the build before the ticket did, as fast.
- Odd input: repeated and null members, unusual spellings of numbers, a byte order mark, UTF-16, a job that's cut short, doubled or nested, the report piped back in, names in other scripts, loads from 5e-324 to 1e12, a link, a pipe, a folder and a full disk.
- Large input: 18,000 angles, 4,000 outer plies, a stack of 529 plies, and a `--max-plies` of a billion.
