#!/bin/sh
# A caller who could copy or rewind a plan could fire its steps twice, so neither may compile.
# Nor may taking a strike back.

mkdir -p tmp
file=tmp/misuse.stet
trap 'rm -f "$file"' EXIT

check() {
  printf 'import peakshave { Plan }\n\npub fn use_plan(edit plan: Plan) {\n  %s\n  plan.run()\n}\n' \
    "$1" >"$file"
  stet check "$file" 2>&1
}

must_refuse() {
  if report=$(check "$1") || ! echo "$report" | grep -q "$2"; then
    echo "'$1' wasn't refused with '$2': $report"
    exit 1
  fi
}

check 'plan.run()' || exit 1
must_refuse 'var again = copy plan; again.run()' 'unique'
must_refuse 'plan.done = 0' 'private-field'
must_refuse 'plan.struck = Set()' 'private-field'
