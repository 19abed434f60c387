# What the scripts here share. Each one runs in an empty folder, with the built program in $PROGRAM.

test_folder=$(dirname "$0")
report_file=report

# expect_exit CODE ARGUMENT...
# Runs the program and checks its exit code. Its output goes to $report_file, and its messages to
# the file errors.
expect_exit() {
  expected_code=$1
  shift
  code=0
  "$PROGRAM" "$@" > "$report_file" 2> errors || code=$?
  if [ "$code" != "$expected_code" ]; then
    echo "$*: expected exit code $expected_code, but got $code: $(cat errors)"
    exit 1
  fi
}

# write_city PLAN
# Writes a city of SIDE by SIDE junctions, or 500 by 500. city.awk says what its plan has to give.
write_city() {
  printf '%s\n' "$1" > plan.awk
  awk -v side="${SIDE:-500}" -f plan.awk -f "$test_folder/city.awk"
}

# Prints the first line of each finding in the last report.
summaries() {
  grep '^[a-z]' "$report_file"
}
