#!/bin/sh
# Tests the output and exit codes of the built program, $PROGRAM. It runs in an empty folder.
set -eu

# Runs a command, saves what it prints in the files out and err, and checks its exit code.
expect_exit() {
  expected_code=$1
  shift
  code=0
  "$@" > out 2> err || code=$?
  if [ "$code" != "$expected_code" ]; then
    echo "$*: expected exit code $expected_code, but got $code: $(cat err)"
    exit 1
  fi
}

expect_text() {
  grep -qF -- "$2" "$1" || { echo "expected '$2' in $1, but got: $(cat "$1")"; exit 1; }
}

mkdir -p drive/Finance/2027/Budget drive/Team
touch drive/Finance/2027/Budget/plan.ods
ln -s "$PWD/drive/Finance/2027/Budget" drive/Team/budget
ln -s ../Finance/2019 drive/Team/old
ln -s self drive/self
ln -s .. drive/Team/home
ln -s / drive/Team/everything
mkfifo drive/pipe
printf 'file,frequency\nFinance/2027/Budget/plan.ods,40\n' > wanted.csv

expect_exit 0 "$PROGRAM" drive wanted.csv
expect_text out 'before  Team > [budget] > plan.ods'
expect_text out '3 folders, 9 names: 39 x 40 = 1,560'
expect_text out 'Team/old -> ../Finance/2019, which is missing'
expect_text out "self -> self, which can't be followed to an end"
expect_text out 'Team/everything: it leads to a folder outside the drive'

# The drive may be named through a link, and a named pipe in the list doesn't hang the survey.
ln -s drive alias
echo 'pipe,1' >> wanted.csv
expect_exit 1 "$PROGRAM" alias/ wanted.csv
expect_text out 'links in alias/'
expect_text out '3 folders, 9 names: 39 x 40 = 1,560'
expect_text out "pipe: it isn't a regular file"

# One shortcut to the folder serves all three files best, until it could make a loop.
mkdir -p traps/a/b/c/d/.cache
touch traps/a/b/c/d/x traps/a/b/c/d/y 'traps/a/b/c/d/z\..'
printf '%s\n' file,frequency a/b/c/d/x,1 a/b/c/d/y,1 'a/b/c/d/z\..,1' > traps.csv
expect_exit 0 "$PROGRAM" traps traps.csv -n 1 --script
expect_text out "ln -sT -- a/b/c/d 'Shortcut to d'"

ln -s '../../../../Shortcut to d' traps/a/b/c/d/.broken
expect_exit 0 "$PROGRAM" traps traps.csv -n 1 --script
expect_text out "ln -sT -- a/b/c/d 'Shortcut 2 to d'"

# Only a link outside the drive has the next name. With that name, .relayed would lead to the top.
ln -s "$PWD/traps/Shortcut 2 to d/../../../.." relay
ln -s "$PWD/relay" traps/a/b/c/d/.relayed
expect_exit 0 "$PROGRAM" traps traps.csv -n 1 --script
expect_text out "ln -sT -- a/b/c/d 'Shortcut 3 to d'"

ln -s "$PWD/traps" traps/a/b/c/d/.cache/back
expect_exit 0 "$PROGRAM" traps traps.csv -n 1 --script
expect_text out "ln -sT -- a/b/c/d/x 'Shortcut to x'"

# This way back goes through a folder outside the drive.
ln -sfT "$PWD" traps/a/b/c/d/.cache/back
expect_exit 0 "$PROGRAM" traps traps.csv -n 1 --script
expect_text out "ln -sT -- a/b/c/d/x 'Shortcut to x'"

# The shell takes each of these as one plain name, whether it's the drive's or a file's. None has
# a space, so that quoting for spaces alone isn't enough. `decoy` is where a pattern would lead.
mkdir decoy
for name in "it's" '$(>hacked)' '`>hacked`' 'x;>hacked' 'x&y' '$HOME' 'x\y' 'dec*' '~' '-P' 'x
y'; do
  mkdir -p "./$name/$name/b"
  echo found > "./$name/$name/b/$name"
  printf 'file,frequency\n"%s",1\n' "$name/b/$name" > odd.csv
  expect_exit 0 "$PROGRAM" "./$name" odd.csv --script
  mv out odd.sh
  expect_exit 0 sh odd.sh
  expect_text "./$name/Shortcut to $name" found
done
[ -z "$(ls decoy)" ] && [ ! -e hacked ] || { echo "the script acted outside the drive"; exit 1; }

# A script that's run after its target's folder was renamed makes no link.
mkdir -p years/Budget/2027/Fire
touch years/Budget/2027/Fire/plan.ods
printf 'file,frequency\nBudget/2027/Fire/plan.ods,40\n' > years.csv
expect_exit 0 "$PROGRAM" years years.csv --script
mv out years.sh
mv years/Budget/2027 years/Budget/FY27
expect_exit 1 sh years.sh
expect_text err Budget/2027/Fire/plan.ods
[ "$(ls years)" = Budget ] || { echo "the script made a broken link"; exit 1; }

# Once the target is back it works, and it never replaces anything.
mv years/Budget/FY27 years/Budget/2027
echo mine > 'years/Shortcut to plan.ods'
expect_exit 1 sh years.sh
expect_text 'years/Shortcut to plan.ods' mine
rm 'years/Shortcut to plan.ods'
expect_exit 0 sh years.sh
[ -f 'years/Shortcut to plan.ods' ]

# Folders are sorted by their bytes on the disk, even if those aren't UTF-8.
mkdir -p "bytes/$(printf '\200')" bytes/é
echo file,frequency > none.csv
expect_exit 0 "$PROGRAM" bytes none.csv --start é --start "$(printf '\200')"
sed -n 4p out > line
expect_text line 'Routes may also start in é'

# A script that was cut short doesn't pass for a whole one.
expect_exit 3 sh -c '"$PROGRAM" traps traps.csv --script > /dev/full'
expect_text err 'the output is incomplete'

expect_exit 2 "$PROGRAM" missing wanted.csv
expect_text err 'no such file or folder'

expect_exit 0 "$PROGRAM" --help
expect_text out usage
