#!/bin/sh
# Checks that a program which says `must not panic` can make each of the package's calls. Its prover
# searches less than the package's own does, so the gate doesn't show that. Run it from the
# project's top, after you change a claim, a proof or any code that a public call reaches.
set -e

package=$PWD
user=$(mktemp -d)
trap 'rm -rf "$user"' EXIT
cd "$user"
stet new . tool empty
stet add "$package" local/half_dot
cat > src/main.stet <<'END'
must not panic

import half { F16 }
import json
import local/half_dot { Match, Matrix }

fn main() {
  entries = [F32(1), 2.0].map(F16.from_f32)
  text = json.encode(Matrix.new(entries, 1).search(entries[..1], :cosine, 3))
  for hit in json.decode<List<Match>>(text) { Console.print(hit.estimate.to_fixed(2)) }

  matrix = Matrix.new(entries, 2)
  if matrix.rows > 0 { Console.print("{half_dot.norm(matrix.row(0))}") }
  Console.print("{matrix.dots(entries)} {matrix.norms()} {half_dot.dot(entries, entries)}")
  Console.print("{half_dot.cosine(entries, entries)} {half_dot.distance(entries, entries)}")
}
END
stet prove --thorough
