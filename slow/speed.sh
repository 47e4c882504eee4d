#!/bin/bash
# Compares the cost of a check with that in earlier commits, by building bench/ against each.
# Run it from the package's top. It needs valgrind and the git history. Its results depend on the
# machine, so it isn't one of the scripts that always run.
set -euo pipefail
export LC_ALL=C

# The commits whose speed has to be kept: just before the code was tidied, and just after.
before_tidy=ebc4203
after_tidy=27b9f3a

work=$(mktemp -d)
trap 'rm -rf "$work"' EXIT
status=0

# Builds a caller against a commit, or against the working tree for "current".
build() {
  local version=$1 caller=$2 package=$PWD
  if [ -e "$work/$version.$caller" ]; then return; fi
  if [ "$version" != current ]; then
    package=$work/$version
    mkdir -p "$package/bench"
    git archive "$version" | tar -x -C "$package"
    cp bench/*.stet "$package/bench"
  fi

  (cd "$package" && stet build "bench/$caller.stet" -o "$work/$version.$caller") > "$work/log" 2>&1 ||
    { cat "$work/log"; exit 1; }
}

# Prints how many millions of instructions a command takes.
instructions() {
  valgrind --tool=cachegrind --cache-sim=no --cachegrind-out-file=/dev/null "$@" 2>&1 |
    awk '/I +refs:/ { gsub(",", "", $NF); printf "%.1f", $NF / 1e6 }'
}

is_true() { awk "BEGIN { exit !($1) }"; }

# Expects a run to give a commit's answers, in at most this many times its instructions.
compare() {
  local commit=$1 allowed=$2 caller=$3 run=("${@:4}") faults=""
  build "$commit" "$caller"
  build current "$caller"
  local old=("$work/$commit.$caller" "${run[@]}") new=("$work/current.$caller" "${run[@]}")
  local old_count new_count
  old_count=$(instructions "${old[@]}")
  new_count=$(instructions "${new[@]}")

  [ "$("${old[@]}")" = "$("${new[@]}")" ] || faults+=" OTHER ANSWERS"
  is_true "$new_count <= $old_count * $allowed" || faults+=" MORE INSTRUCTIONS"
  printf '%-36s %7s at %s, %7s now%s\n' \
    "$caller ${run[*]}" "$old_count" "$commit" "$new_count" "$faults"
  if [ -n "$faults" ]; then status=1; fi
}

compare $before_tidy 1.02 one_place swinging 500 25000
compare $before_tidy 1.02 one_place swinging 100000 130
compare $before_tidy 1.02 one_place flow 500 25000
compare $before_tidy 1.02 one_place flow 100000 130
compare $before_tidy 1.02 one_place fixed 500 25000
compare $after_tidy 1.00 one_place swinging 8 100000
exit $status
