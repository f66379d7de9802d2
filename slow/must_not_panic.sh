#!/bin/sh
# Checks that a program which says `must not panic` can search, and use JSON. Its prover searches
# less than the package's own does, so the gate doesn't show that. Run it from the project's top.
set -e

package=$PWD
user=$(mktemp -d)
trap 'rm -rf "$user"' EXIT
cd "$user"
stet new . tool empty
stet add "$package" local/half_dot
cat > src/main.stet <<'END'
must not panic

import half { F16 }
import json
import local/half_dot { Match, Matrix }

fn main() {
  entries = [F32(1), 2.0].map(F16.from_f32)
  text = json.encode(Matrix.new(entries, 1).search(entries[..1], :cosine, 3))
  for hit in json.decode<List<Match>>(text) { Console.print(hit.estimate.to_fixed(2)) }
}
END
stet prove --thorough
