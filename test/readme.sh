#!/bin/sh
# Follows README.md's "Getting started" in a new program, and expects the alerts that it gives.
set -eu
package=$PWD
work=$(mktemp -d)
trap 'rm -rf "$work"' EXIT

cd "$work"
stet new alerts tool empty > /dev/null
cd alerts
stet add "$package" local/slack > /dev/null
sed -n '/^```stet$/,/^```$/p' "$package/README.md" | grep -v '^```' > src/main.stet
printed=$(stet run)
echo "$printed"
grep -q "^It prints ${printed%%,*}\." "$package/README.md"
