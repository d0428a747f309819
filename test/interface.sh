#!/bin/sh
# No name, address or derived key may leave the package, and a proof can't cover a call that's added
# later. So this adds the package to a new program, and compares all that the compiler says it offers
# with interface.txt. Before you add a line there, make sure that it gives none of those away.
set -eu

package=$PWD
program=$(mktemp -d)
trap 'rm -rf "$program"' EXIT
cd "$program"
head -n 1 "$package/package.stet" > package.stet
stet add "$package" food/pantry

# The package's own lines begin with a bar. Comments and blank lines are left out.
stet doc food/pantry | sed -n 's/ *\/\/.*//; s/^| \(.\)/\1/p' > offered.txt
if ! diff -u "$package/test/interface.txt" offered.txt; then
  echo "The package's interface has changed. Could an importer now learn who a household is?"
  exit 1
fi

# That list misses a .fakes file, which sees inside its module and is offered to importers' tests.
if find deps/food.pantry -name '*.fakes' | grep .; then
  echo "That file could hand an importer's tests whatever the package keeps private."
  exit 1
fi

# It also misses an `export fn` in a private module, which other languages could still call. This
# looks in the project itself, since `stet add` leaves out a folder such as hosts/.
cd "$package"
find . -name '*.stet' ! -name package.stet ! -path './tmp/*' | while read -r module; do
  if ! stet doc "$module" --json | grep -q '"has_exports":false'; then
    echo "$module exports a function to other languages, where no seal protects what it returns."
    exit 1
  fi
done
