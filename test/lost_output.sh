#!/bin/sh
# A list of what may go that was cut short mustn't look like a whole one.
if [ ! -w /dev/full ]; then
  echo "there's no /dev/full" > "$SKIP_FILE"
  exit 0
fi

work=$(mktemp -d) || exit 1
trap 'rm -rf "$work"' EXIT
cd "$work" || exit 1

echo "id,parent" > categories.csv
echo "id,category,keep,after" > schedules.csv
printf 'id,kind,inside,categories,matters,created\nB,box,,,,\n' > inventory.csv
echo "id,matter,action,date,corrects" > events.csv
echo "id,items,categories,matters,placed,lifted" > holds.csv

"$PROGRAM" . --on 2027-01-06 > /dev/full 2> complaint.txt
[ $? -eq 3 ] && grep -q "^retention: the output is incomplete: " complaint.txt
