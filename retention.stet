// The library: decides when records and their containers may be destroyed, and explains why. It
// reads no file and no clock. Import this module, which has all that a caller needs.
//
// Build an `Archive` from an office's `Entries`, make an `Assessment` of it for a date, and ask
// that for an item's `standing`, or to `explain` it. README.md has an example.
pub module

import time { Date }
import ./src/archive
import ./src/assessment
import ./src/calendar
import ./src/events
import ./src/file_plan
import ./src/formats
import ./src/holds
import ./src/inventory
import ./src/matters
import ./src/names
import ./src/sheet
import ./src/terms
import ./src/wording

// What an office enters.
pub type Entries = archive.Entries
pub type Id = names.Id
pub type Category = file_plan.Category
pub type Schedule = file_plan.Schedule
pub type Retention = file_plan.Retention
pub type Trigger = file_plan.Trigger
pub type Period = calendar.Period
pub type Count = calendar.Count
pub type Unit = calendar.Unit
pub type Item = inventory.Item
pub type Kind = inventory.Kind
pub type Filing = inventory.Filing
pub type Matter = matters.Matter
pub type MatterKind = matters.MatterKind
pub type Phrase = matters.Phrase
pub type Milestone = matters.Milestone
pub type Event = events.Event
pub type Hold = holds.Hold
pub type Target = holds.Target

// What decides.
pub type Archive = archive.Archive
pub type Assessment = assessment.Assessment
pub type Problem = names.Problem
pub type Subject = names.Subject
pub type Fault = names.Fault
pub type SheetError = sheet.SheetError

// What it answers.
pub type Standing = assessment.Standing
pub type End = calendar.End
pub type Explanation = assessment.Explanation
pub type TermReason = assessment.TermReason
pub type HoldReason = assessment.HoldReason
pub type Term = terms.Term
pub type Basis = terms.Basis
pub type Start = terms.Start
pub type History = events.History
pub type Occurrence = events.Occurrence
pub type SetAside = events.SetAside
pub type Freeze = holds.Freeze

// Reads entries from the five CSV files. `load` is given a file's name, and returns its text.
pub fn read_csv<E>(load: fn(Str) -> Text fails E) -> Entries fails E | SheetError {
  formats.read_entries(load)
}

// Puts an item's standing into one line of text.
pub fn headline(item: Item, standing: Standing) -> Text { wording.headline(item, standing) }

// Puts an explanation into lines of text. `on` is the date that was assessed.
pub fn describe(item: Item, told: Explanation, on: Date) -> Text {
  wording.explanation(item, told, on)
}
