#!/bin/sh
# Usage: release_importer.sh EXPECTED_OUTPUT < PROGRAM
#
# Releases the program as a new project that has only added this package, and runs it. Such a
# project proves the claims that it relies on for itself, and may fail where the package doesn't.
set -eu

expected=$1
package=$PWD
scratch=$(mktemp -d)
trap 'rm -rf "$scratch"' EXIT

# A cached proof could hide one that an importer can't find.
export STET_CACHE="$scratch/cache"

stet new "$scratch/importer" tool empty < /dev/null
cd "$scratch/importer"
cat > src/main.stet
stet add "$package" lab/colorwheel
stet release

printed=$(out/main)
if [ "$printed" != "$expected" ]; then
  echo "the importer printed $printed, and not $expected" >&2
  exit 1
fi
