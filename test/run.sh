#!/bin/sh
# Tests the built program, $PROGRAM, with real files and inotify. It runs in an empty folder.
set -eu

plan=home/plan.txt

# wait_for TEST...: waits up to twenty seconds for the test to pass.
wait_for() {
  for _ in $(seq 400); do
    if "$@"; then return; fi
    sleep 0.05
  done
  echo "still not true: $*"
  cat $plan log
  exit 1
}

has() { grep -qsxF -- "$1" $plan; }
is_revision() { tail -n 1 $plan | grep -q "^Revision $1-"; }

mkdir home
printf 'Mon: Pie\n\n## Shopping\n- [ ] soap\n' > $plan
chmod 660 $plan
timeout 300 "$PROGRAM" home 2> log &
watcher=$!
trap 'kill $watcher 2> /dev/null || true' EXIT
wait_for is_revision 1

# The recipes' folder may come later.
mkdir home/recipes
echo '- 300 g beef' > home/recipes/pie.txt
wait_for has '- [ ] 300 g beef (for Pie)'
cp $plan morning

# Editors save by appending, by writing in place, by renaming, and by moving the old file away.
echo '- [ ] milk' >> $plan
wait_for is_revision 3
sed 's/\[ \] soap/[x] soap/' morning > $plan
wait_for is_revision 4
sed 's/Mon: Pie/Mon: Pie x2/' morning > home/.new
chmod 660 home/.new
mv home/.new $plan
wait_for is_revision 5
mv $plan $plan~
sleep 0.3
(umask 007; sed 's/\[ \] 300/[x] 300/' morning > $plan)
wait_for is_revision 6

# A slow save is left alone until its file is closed.
exec 3> $plan
head -n 4 morning >&3
sleep 1
test "$(wc -l < $plan)" = 4
tail -n +5 morning >&3
echo '- [ ] jam' >&3
exec 3>&-
wait_for is_revision 7

cat > expected <<'END'
Mon: Pie x2

## Shopping
- [x] 300 g beef (for Pie)
- [ ] 300 g beef (for Pie)
- [x] soap
- [ ] jam
- [ ] milk
END
head -n -2 $plan | diff expected -
test "$(stat -c %a $plan)" = 660

# groceries.txt is followed too, and one that's a named pipe doesn't hang the watcher.
printf '# Meat\n- mince = beef\n' > home/groceries.txt
wait_for has '- [x] 300 g mince (for Pie)'
mkfifo pipe
mv pipe home/groceries.txt
wait_for grep -q "groceries.txt can't be used" $plan
has '### Meat'
rm home/groceries.txt
wait_for has '- [x] 300 g beef (for Pie)'
head -n -2 $plan | diff expected -

# Neither the watcher's own write nor a save that changes nothing sets off a rewrite.
cp $plan latest
cat latest > $plan
before=$(stat -c '%i %z' $plan)
sleep 2
test "$(stat -c '%i %z' $plan)" = "$before"

if timeout 10 "$PROGRAM" home --once 2> second; then echo "a second copy ran"; exit 1; fi
grep -q 'another mealwatch' second

mv home elsewhere
status=0
wait $watcher || status=$?
trap - EXIT
test $status = 1
grep -q 'the folder was moved or removed' log
