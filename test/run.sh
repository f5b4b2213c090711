#!/bin/sh
# Runs the built program, $PROGRAM, on a small class with the kernel's own file times.
set -eu
export TZ=UTC

# Returns the present as a deadline, with a pause on each side for the disk's clock to tick.
deadline_now() { sleep 0.1; date '+%Y-%m-%d %H:%M:%S.%N'; sleep 0.1; }

expect_line() {
  grep -qxF -- "$1" out || { echo "expected the line '$1' in:"; cat out; exit 1; }
}

expect_text() {
  grep -qF -- "$1" out || { echo "expected '$1' in:"; cat out; exit 1; }
}

mkdir -p class/ash/src class/elm class/oak prepared
for file in ash/kept ash/edited ash/backdated ash/locked ash/src/inner elm/extended oak/renamed; do
  echo "$file" > "class/$file"
done
echo work > prepared/smuggled
echo work > "class/oak/$(printf 'bad\377name')"
mkfifo class/oak/pipe
ln -s /etc class/oak/link
touch -d '2400-01-01' class/ash/kept
deadline=$(deadline_now)

echo more >> class/ash/edited
echo more >> class/ash/backdated
touch -d '2020-01-01' class/ash/backdated
chmod a-w class/ash/locked
echo more >> class/elm/extended
mv prepared class/elm/
mv class/oak class/oak-final
extension=$(deadline_now)

"$PROGRAM" class --deadline "$deadline" > out
expect_line '  on time        kept'
expect_line '  on time        src/inner'
expect_line '  changed later  edited'
expect_line '  unsettled      backdated'
expect_line '  unsettled      locked'
expect_line '  changed later  extended'
expect_line '  unsettled      prepared/smuggled'
expect_line '  on time        renamed'
expect_line '  on time        bad\xffname'
expect_line '  unsettled      pipe'
expect_line '  unsettled      link'

"$PROGRAM" class --deadline "$deadline" --extension "elm=$extension" > out
expect_line '  on time        extended'
expect_line '  on time        prepared/smuggled'
expect_line '  changed later  edited'

# The teacher collects one group by a plain copy, which gives its files new dates.
cp -r class/ash class/copied
"$PROGRAM" class --deadline "$deadline" > out
expect_line '  unsettled      kept'
expect_text "it's a late hand-in or a copy"
expect_text 'fits a copy made to collect it'

# A survey still applies after a group's folder is renamed, and after the class is copied.
rm -r class/copied
"$PROGRAM" class --deadline "$deadline" --save first.json > out
echo more >> class/ash/src/inner
touch -d '2020-01-01' class/ash/src/inner
mv class/ash class/ash-final
chmod -R a-w class/ash-final/kept class/oak-final
"$PROGRAM" class --deadline "$deadline" --earlier first.json > out
expect_line '  on time        kept'
expect_line '  on time        bad\xffname'
expect_line '  changed later  src/inner'

mv class/ash-final class/ash
chmod -R u+w class
cp -r class collected
"$PROGRAM" collected --deadline "$deadline" --earlier first.json > out
expect_line '  on time        kept'
expect_line '  changed later  edited'
expect_line '  unsettled      backdated'
expect_text 'That was of another folder'

# A survey of one group's folder isn't one of the class.
"$PROGRAM" class/elm --deadline "$extension" --save elm.json > out
code=0
"$PROGRAM" class --deadline "$extension" --earlier elm.json > out 2>&1 || code=$?
expect_text 'a survey of a folder above or below'
[ "$code" = 2 ]

"$PROGRAM" --help > out
expect_text usage
