#!/bin/sh
# Tests the built program, $PROGRAM, on real files. It runs in an empty folder.
set -eu

mkdir -p home/recipes
echo '- 300 g beef' > home/recipes/pie.txt
echo 'Mon: Pie' > home/plan.txt
"$PROGRAM" home
grep -qxF -- '- [ ] 300 g beef (for Pie)' home/plan.txt
