#!/bin/sh
# Adds the package to a new program, and runs README.md's example there. An importer's proofs go
# differently from the package's own, so this also proves that an objection has a first proposal.
# Run it from the project's top after changing a claim or a proof. It takes a few minutes.
set -eu
package=$PWD
program=$(mktemp -d)
trap 'rm -rf "$program"' EXIT

# Prints the nth fenced block of README.md.
block() { awk -v n="$1" '/^```/ { fences++; next } fences == 2 * n - 1' "$package/README.md"; }

cd "$program"
stet new . tool empty
stet add "$package" design/armstrong
rm -f src/main.tests
{ printf 'must only panic explicitly\n\n'; block 1; } > src/main.stet
cat >> src/main.stet <<'END'

pub fn first_proposal(design: Design, pair: armstrong.Pair) -> Rule {
  design.object_to(pair)[0].rule
}
END

stet run src/main.stet > printed
block 2 | diff - printed
stet prove
