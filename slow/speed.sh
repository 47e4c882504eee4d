#!/bin/bash
# Compares the cost of a check with that in earlier commits, by building bench/ against each.
# Run it from the package's top. It needs valgrind and the git history, and takes five minutes. Its
# results depend on the machine, so it isn't one of the scripts that always run.
set -euo pipefail
export LC_ALL=C

# The commits whose speed has to be kept: just before the code was tidied, and just after.
before_tidy=ebc4203
after_tidy=27b9f3a

# How much longer a run may take. A program that's compared with itself is level to 1 or 2%.
time_allowed=1.03

work=$(mktemp -d)
trap 'rm -rf "$work"' EXIT
status=0

# Builds a caller against a commit, or against the working tree for "current".
build() {
  local version=$1 caller=$2 package=$PWD
  if [ -e "$work/$version.$caller" ]; then return; fi
  if [ "$version" != current ]; then
    package=$work/$version
    mkdir -p "$package/bench"
    git archive "$version" | tar -x -C "$package"
    cp bench/*.stet "$package/bench"
  fi

  (cd "$package" && stet build "bench/$caller.stet" -o "$work/$version.$caller") \
    > "$work/log" 2>&1 || { cat "$work/log"; exit 1; }
}

# Prints how many millions of instructions a command takes.
instructions() {
  valgrind --tool=cachegrind --cache-sim=no --cachegrind-out-file=/dev/null "$@" 2>&1 |
    awk '/I +refs:/ { gsub(",", "", $NF); printf "%.1f", $NF / 1e6 }'
}

microseconds() {
  local start=${EPOCHREALTIME/./}
  "$@" > /dev/null
  echo $((${EPOCHREALTIME/./} - start))
}

# Prints the second program's time over the first's, as a median. They run for ten seconds on one
# core, and take turns to go first.
time_ratio() (
  taskset -cp 0 $BASHPID > /dev/null
  end=$((SECONDS + 10))
  while ((SECONDS < end)); do
    for program in "$1" "$2" "$2" "$1"; do printf '%s ' "$(microseconds "$program" "${@:3}")"; done
    echo
  done | awk '{ print ($2 + $3) / ($1 + $4) }' | sort -n |
    awk '{ ratios[NR] = $1 } END { printf "%.2f", ratios[int((NR + 1) / 2)] }'
)

is_true() { awk "BEGIN { exit !($1) }"; }

# Expects a run to give a commit's answers, in at most this many times its instructions, and no more
# time. Both are needed, since fewer instructions can take longer.
compare() {
  local commit=$1 allowed=$2 caller=$3 run=("${@:4}") faults=""
  build "$commit" "$caller"
  build current "$caller"
  local old=$work/$commit.$caller new=$work/current.$caller old_count new_count ratio
  old_count=$(instructions "$old" "${run[@]}")
  new_count=$(instructions "$new" "${run[@]}")
  ratio=$(time_ratio "$old" "$new" "${run[@]}")

  [ "$("$old" "${run[@]}")" = "$("$new" "${run[@]}")" ] || faults+=" OTHER ANSWERS"
  is_true "$new_count <= $old_count * $allowed" || faults+=" MORE INSTRUCTIONS"
  is_true "$ratio <= $time_allowed" || faults+=" MORE TIME"
  printf '%-32s %6s at %s, %6s now, time %s%s\n' \
    "$caller ${run[*]}" "$old_count" "$commit" "$new_count" "$ratio" "$faults"
  if [ -n "$faults" ]; then status=1; fi
}

# The compiler makes other code of a check for each caller, by what it can see of the box.
while read -r caller kind; do
  compare $before_tidy 1.02 "$caller" "$kind" 500 25000
  compare $before_tidy 1.02 "$caller" "$kind" 100000 130
  compare $after_tidy 1.00 "$caller" "$kind" 8 100000
done << END
one_place swinging
one_place flow
one_place fixed
two_places swinging
two_places flow
two_places fixed
only_flow flow
only_height swinging
END

# A program that checks from two places also has to keep the speed that it had after the tidy.
for kind in swinging flow fixed; do compare $after_tidy 1.00 two_places $kind 500 25000; done
exit $status
