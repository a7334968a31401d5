# What test/importer.sh and slow/importer.sh share. Each reads this file from the package's folder,
# and is left in a new project that has added the package, as README.md says to. An importer proves
# the package again in its own way, so it can fail where this project passes.
set -eu

package=$PWD
scratch=$(mktemp -d)
trap 'rm -rf "$scratch"' EXIT
cd "$scratch"
stet new user tool empty > /dev/null
cd user
stet add "$package" local/horn

# The list comes from the arguments, so the proofs can rely on nothing but the package's claims.
cat > src/input.stet <<'STET'
import local/horn { Node }

pub data BadArgument {}

// Reads a node that's written as parent,duration,weight.
pub fn parse_node(text: Str) -> Node {
  [parent, duration, weight] = text.split(',').list() else fail BadArgument {}
  Node {
    parent: parent.to_int(),
    duration: duration.to_int() else fail BadArgument {},
    weight: weight.to_int() else fail BadArgument {},
  }
}
STET

# Runs the released program with these arguments, and expects it to print the standard input.
expect_output() {
  out/main "$@" < /dev/null > printed
  diff - printed || { echo "That was for: $*"; exit 1; }
}
