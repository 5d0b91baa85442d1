// retention FOLDER [ITEM...] --on DATE [--brief]
import cli
import io
import retention { Archive, Assessment, Id, Item }
import system
import time { Date }

// Explains what may be destroyed on a date, and what has to stay. FOLDER has categories.csv,
// schedules.csv, inventory.csv, events.csv and holds.csv.
data Options {
  folder: cli.File,
  items: List<Id>,  // the items to explain, or else all of them
  on: Date,         // the date to assess, such as 2027-01-31
  brief: Bool,      // leave out the reasons
}

Options is cli.Cli { folder as "FOLDER", items as "ITEM", on as "--on DATE" }

type Failure = refused(Text) | unreadable(Text) | output_lost(Text)

fn load(folder: Path) -> Archive {
  Archive.new(retention.read_csv(name => io.read_text("{folder}/{name}"))) catch e {
    match e {
      io.Error(reason) => fail Failure.unreadable("{reason}")
      retention.SheetError(reason) => fail Failure.refused("{reason}")
      retention.Problem(reason) => fail Failure.refused("{reason}")
    }
  }
}

fn report(assessed: Assessment, item: Item, is_brief: Bool) -> Text {
  if is_brief {
    retention.headline(item, assessed.standing(item.id) else panic("the item is in the archive"))
  } else {
    told = assessed.explain(item.id) else panic("the item is in the archive")
    retention.describe(item, told, assessed.on)
  }
}

// Everything is checked before anything is printed, so a refusal never follows part of an answer.
fn run(options: Options) {
  archive = load(options.folder.path())
  assessed = Assessment.new(archive, options.on) catch e { fail Failure.refused("{e}") }
  named: List<Item> =
    options.items.map(id => archive.item(id) else fail Failure.refused("item {id} isn't listed"))
  chosen = if named.is_empty() { archive.items() } else { named[..] }
  io.with_stdout(
    print => for item in chosen { print(report(assessed, item, options.brief)) }
  ) catch e {
    fail Failure.output_lost("the output is incomplete: {e}")
  }
}

fn complain(exit_code: u8, message: Str) -> u8 {
  io.report(exit_code, "retention: {system.unquoted_line(message)}")
}

fn main() -> u8 {
  options = cli.read<Options>("retention") catch e { return cli.report(e) }
  run(options) catch failure {
    return match failure {
      :refused(message) => complain(1, message)
      :unreadable(message) => complain(2, message)
      :output_lost(message) => complain(3, message)
    }
  }

  0
}
