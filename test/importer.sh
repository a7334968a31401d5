#!/bin/sh
# Adds the package to a new project, as README.md says to, and releases a program that relies on
# its proofs. An importer proves them again in its own way, so it can fail where this project passes.
set -eu

package=$PWD
scratch=$(mktemp -d)
trap 'rm -rf "$scratch"' EXIT
cd "$scratch"
stet new user tool empty > /dev/null
cd user
stet add "$package" local/horn

cat > src/main.stet <<'END'
must not panic

import local/horn { Node }

fn main() {
  plan = horn.parents_first([Node { duration: 2, weight: 3 }])
  Console.print("{plan.order}")
}
END

stet release
test "$(out/main)" = "[0]"
