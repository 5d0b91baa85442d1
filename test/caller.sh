#!/bin/sh
# Adds the library to another project, as an office's own software would, and calls it from there.
set -e
library=$(cd "$(dirname "$0")/.." && pwd)
work=$(mktemp -d)
trap 'rm -rf "$work"' EXIT
cd "$work"

stet new caller tool empty
cd caller
stet add "$library" office/retention

cat > src/main.stet <<'END'
import time { Date }
import office/retention { Archive, Assessment, Basis }

table file_text(name: Str) -> Str {
  "categories.csv" => "id,parent\ntax,"
  "schedules.csv"  => "id,category,keep,after\nT,tax,7 years,created"
  "inventory.csv"  => "id,kind,inside,categories,matters,created\nR,record,,tax,,2016-02-29"
  "events.csv"     => "id,matter,action,date,corrects"
  else             => "id,items,categories,matters,placed,lifted"
}

fn rule_name(basis: Basis) -> Text {
  if basis is :schedule(schedule, _, _) { schedule.id } else { "no schedule" }
}

fn main() {
  archive = Archive.new(retention.read_csv(name => file_text(name)))
  assessed = Assessment.new(archive, Date.of(2027, 1, 6) else panic("that's a date"))
  for item in archive.items() {
    told = assessed.explain(item.id) else panic("it's listed")
    rules = told.terms.map(reason => rule_name(reason.term.basis)).join(", ")
    Console.print("{retention.headline(item, told.standing).trim()} under {rules}")
  }
}
END

[ "$(stet run)" = "record R: may be destroyed since 2023-03-01 under T" ]
