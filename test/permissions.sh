#!/bin/sh
# Surveys a real drive of which parts can't be read.
set -eu
trap 'chmod -R u+rwX drive' EXIT

mkdir -p drive/a/b/c/.private drive/names_only drive/no_names/open drive/shut
touch drive/a/b/c/one drive/a/b/c/two drive/secret
touch drive/names_only/sheet drive/no_names/open/sheet drive/shut/sheet
ln -s no_names/open drive/past
ln -s shut/sheet drive/blind
chmod 000 drive/secret drive/shut drive/a/b/c/.private
chmod 400 drive/names_only
chmod 100 drive/no_names
printf '%s\n' file,frequency a/b/c/one,3 a/b/c/two,3 secret,9 names_only/sheet,9 \
  no_names/open/sheet,1 shut/sheet,9 > wanted.csv

# Root is bound by modes too, once it gives up the two capabilities that override them.
if [ -r drive/secret ]; then
  set -- setpriv --inh-caps=-all --bounding-set=-dac_override,-dac_read_search
fi

code=0
"$@" "$PROGRAM" drive wanted.csv -n 1 > report || code=$?
[ "$code" = 1 ] || { echo "expected exit code 1, but got $code"; exit 1; }

# The shortcut would go to a/b/c, if .private couldn't hide a loop.
grep -e '^     to ' -e '^    before ' -e ': access is denied$' report > found
diff - found <<'END'
     to     a/b/c/one
    before  a > b > c > one
    before  a > b > c > two
    before  [past] > sheet
  secret: access is denied
  names_only/sheet: access is denied
  shut/sheet: access is denied
  blind: access is denied
  names_only: access is denied
  no_names: access is denied
  shut: access is denied
  a/b/c/.private: access is denied
END

# A folder that can't be listed may be ruled out, but is no use to the other options.
echo file,frequency > none.csv
"$@" "$PROGRAM" drive none.csv --not-in shut --not-in no_names --start past > report
grep -qx 'No shortcut goes in shut' report
grep -qx 'Routes may also start in no_names/open' report
for option in --start=shut --in=no_names --in=names_only --not-in=shut/below; do
  code=0
  "$@" "$PROGRAM" drive none.csv "$option" > report 2> err || code=$?
  if [ "$code" != 2 ] || [ -s report ] || ! grep -qF "${option#*=}" err; then
    echo "$option wasn't refused"
    exit 1
  fi
done
