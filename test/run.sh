#!/bin/sh
# Tests the output and exit codes of the built program, $PROGRAM. It runs in an empty folder.
set -eu
. "$(dirname "$0")/jobs.sh"

usual='"angles": [0, 45, -45, 90], "max_run": 4'
crossed='"angles": [0, 90], "max_run": 4'
large_panel='"panel": {"length_mm": 900, "width_mm": 320}'

# Runs a command, saves what it prints in the files out and err, and checks its exit code.
expect_exit() {
  expected_code=$1
  shift
  code=0
  "$@" > out 2> err || code=$?
  if [ "$code" != "$expected_code" ]; then
    echo "$*: expected exit code $expected_code, but got $code: $(cat err)"
    exit 1
  fi
}

expect_text() {
  grep -qF -- "$2" "$1" || { echo "expected '$2' in $1, but got: $(cat "$1")"; exit 1; }
}

# Four plies along the load can carry 750 N/mm.
echo '{"name": "pull", "nx": 600}' | write_job "$usual"
expect_exit 0 "$PROGRAM" job.json
expect_text out 'stack found: [0/0]s'
expect_text out '4 plies, 0.500 mm, 0.800 kg/m²'
expect_text out 'fiber tension'

expect_exit 1 "$PROGRAM" job.json --max-plies 3
expect_text err 'fails at 93% of its load'

# The longest search by default: every whole degree, with bending, and a load that nothing carries.
write_job "\"angles\": [$(seq -s, -89 90)], \"max_run\": 4" <<END
{"name": "a", "nx": 1e5, "mx": 1e5}
{"name": "b", "nxy": -1e5}
END
expect_exit 1 "$PROGRAM" job.json
expect_text err 'no passing stack of up to 200 plies'

# With only slanted angles, most thicknesses have no balanced stack. They mustn't hold the search up.
echo '{"name": "a", "nx": 3000, "ny": 3000}' |
  write_job "\"angles\": [$(seq -s, -85 5 -5), $(seq -s, 5 5 85)], \"max_run\": 4"
expect_exit 0 "$PROGRAM" job.json
expect_text out '120 plies'

# A thick panel is found, with a row for each ply, and the same one is found every time.
echo '{"name": "a", "nx": 3000, "nxy": 900, "my": 4000}' | write_job "$usual"
expect_exit 0 "$PROGRAM" job.json
plies=$(sed -n 's/ plies, .*kg.*//p' out)
[ "$plies" -gt 50 ]
[ "$(grep -c '^ *[0-9]* *-\{0,1\}[0-9]* *+[0-9.]*% ' out)" = "$plies" ]
"$PROGRAM" - < job.json | diff out -

# A panel that takes about sixty plies not to buckle is found in seconds.
write_job "$usual, $large_panel" <<END
{"name": "a", "nx": -900, "nxy": 300}
{"name": "b", "ny": -200}
END
expect_exit 0 timeout 30 "$PROGRAM" job.json
expect_text out '61 plies, 7.625 mm'
expect_text out 'before any ply fails'

# So is one with outer plies, whether they're few or many, and even if they lean one way.
for outer in 45/-45 45/45/45/0/45 45/-45/0/90/45/-45/0/90/45/-45/0/90/45/-45/0/90/45/-45/0/90; do
  echo '{"name": "a", "nx": -800, "nxy": 250}' |
    write_job "$usual, $large_panel, \"outer_plies\": [$(echo $outer | tr / ,)]"
  expect_exit 0 timeout 30 "$PROGRAM" job.json
  expect_text out "stack found: [$outer/"
done

# A very long list of outer plies is counted, and not searched.
echo '{"name": "a"}' |
  write_job "$crossed, \"outer_plies\": [$(yes 0,90 | head -n 100000 | paste -sd,)]"
expect_exit 1 timeout 30 "$PROGRAM" job.json
expect_text err 'The outer plies alone come to 400,000 plies.'

# The longest and narrowest panel buckles in millions of half-waves.
echo '{"name": "a", "nx": -0.01, "ny": 2}' |
  write_job "$crossed, "'"panel": {"length_mm": 100000, "width_mm": 1}'
expect_exit 0 timeout 30 "$PROGRAM" job.json
expect_text out 'Buckles in "a", with a margin of >9999%.'

expect_exit 2 "$PROGRAM" missing
expect_text err 'no such file or folder'

# A report that can't be written isn't a success.
expect_exit 3 sh -c '"$0" job.json >&-' "$PROGRAM"
expect_text err 'the output is incomplete'

# Comparing the names of many cases mustn't take long.
seq -f '{"name": "case %.0f", "nx": 100}' 200000 > cases
write_job '"angles": [0], "max_run": 4' < cases
expect_exit 0 "$PROGRAM" job.json
echo '{"name": "case 1"}' >> cases
write_job '"angles": [0], "max_run": 4' < cases
expect_exit 2 "$PROGRAM" job.json
expect_text err 'load_cases[200000].name'

expect_exit 0 "$PROGRAM" --help
expect_text out usage
