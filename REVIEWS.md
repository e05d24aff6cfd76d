# Reviews

## 2027-01-08, at ac3b1fe (after outer plies)
There's one bug, a long wait. I found no unsafe stack, overstated margin, false "No lighter stack passes" or crash.

### Bug: outer plies make a job with many load cases take minutes
**Input.** The example's ply, angles and `max_run`, with outer plies, 1,000 cases, no moment and no panel:

```sh
python3 - > tmp/many.json <<'END'
import json
job = json.load(open("examples/panel.json"))
job["outer_plies"] = [45, -45]
job["load_cases"] = [
    {"name": f"c{i}", "nx": i * 37 % 3001 - 1500, "ny": i * 53 % 1501 - 750, "nxy": i * 71 % 1001 - 500}
    for i in range(1000)
]
print(json.dumps(job))
END
time tmp/main tmp/many.json
```

**Right answer.** 55 plies, in seconds. The ticket says that with outer plies, "Jobs of 20 to 60 plies at 0, ±45 and 90 should still take seconds." README.md allows a minute for a thousand cases only with a panel. Without `outer_plies`, this job takes 1.2 s, and gives 55 plies with a margin of +1.2%.

**What it did.** It took 113 s on an idle machine, to reach the same weight and margin. The first 100 cases alone take 12 s. A job with 1,000 random cases took 145 s, against 1.6 s.

### For the owner to decide
These are gaps that README.md or NOTES.md names. Each job is examples/panel.json, with the members shown.
1. **Should the report warn of a panel that's too thick for the buckling formulas?** A 300 by 60 mm panel, with one case of `nx` -3000, gets 31 plies and a buckling margin of +7.0%. It's only 15 times as wide as it's thick. A rough correction for shear through the thickness, with a modulus of 5 GPa, takes off 9%, so it may buckle below its load. README.md says "thin" without a figure, and the report says nothing.
2. **Must outer plies be in `angles`?** This is the open question in NOTES.md. `"outer_plies": [30, -30]` finds nothing, though the ticket allows any entry from -90 to 90. So there's no way to ask for 45/-45 on the faces and just 0 and 90 inside.
3. **Should a trace of shear bring in the limit on twist?** A 500 by 150 mm panel, with outer plies [45, -45] and one case of `nx` 40, gets 4 plies. Add an `nxy` of 1e-9, as exported loads may have, and it gets 8, with a buckling margin of >9999%. That follows the ticket, but the report doesn't say that twist doubled the weight.
4. **Are annealing's misses small enough?** It missed a lighter stack in at least 10 of 505 thicker jobs, by up to 4 plies (88 where 84 pass). Here's one with the usual angles: `angles` [0, 90, -45, 45], `max_run` 4, outer plies [45, -45], a case of `nx` -120 and `ny` 695, and one of `nx` 175, `ny` 711, `nxy` 607 and `mx` -621 at -20 °C. It gets 57 plies, with the warning. With outer plies [45, -45, 0, 0, 45, 45, 45, 45], it gets 56.

### What I tried
- 3,000 random jobs of up to 13 plies, against a new model that tries every stack. They mixed four materials, moments, temperatures, panels and outer plies. The weight, the ranking, every margin and the closest stack's share of its load all agreed.
- 700 thicker jobs, with up to 36 angles. Each of the 505 stacks that were proposed keeps the rules and passes in that model. To find misses, I ran them again with fewer angles, and with the start of the answer as outer plies.
- 150 cold jobs, down to -253 °C, with up to 180 angles. Permitting fewer angles never found a lighter stack.
- 1,500 long, lopsided lists of outer plies. Each got the thinnest stack that can be built, if there is one.
- 150 jobs without outer plies. They print what the build before the ticket did, as fast.
- Odd input: repeated and null members, unusual spellings of numbers, a byte order mark, UTF-16, a job that's cut short, doubled or nested, the report piped back in, names in other scripts, loads from 5e-324 to 1e12, a link, a pipe, a folder and a full disk.
- Large input: 18,000 angles, 4,000 outer plies, a stack of 529 plies, and a `--max-plies` of a billion.
