#!/bin/sh
# Adds the package to an empty project, as a user would. It runs in the package's folder.
set -eu

package=$PWD
project=$(mktemp -d)
trap 'rm -rf "$project"' EXIT
cd "$project"

stet new . tool empty >/dev/null
stet add "$package" local/detour >added.txt 2>&1 || { cat added.txt; exit 1; }

if grep 'may not terminate' added.txt; then exit 1; fi
