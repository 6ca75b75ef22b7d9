#!/bin/sh
# A program that adds this package can be proved, and doesn't have to redo the package's proofs,
# which take minutes. It would have to if a `pub` function had a `proved require`.
set -eu
package=$PWD
scratch=$(mktemp -d)
trap 'rm -rf "$scratch"' EXIT
cd "$scratch"
stet new . tool empty > /dev/null
stet add "$package" field/reserves > /dev/null
rm -f src/*.tests
cat > src/main.stet << 'END'
import field/reserves { Index, Point, Rectangle, Reserve }

fn main() {
  point = Point { x: 1, y: 1 }
  index = Index([Reserve([point])])
  Console.print("{index.find(point).size} {index.tag([point]).at(0).size}")
  area = Rectangle.around(point, 1, 1)
  if index.tag_rectangles([area]).at(0) != index.find(point) { panic("the rectangle's tag is wrong") }
}
END
stet prove > report 2>&1 || { cat report; exit 1; }
if grep '^Proved' report; then exit 1; fi
test "$(stet run 2> /dev/null)" = "1 1"
