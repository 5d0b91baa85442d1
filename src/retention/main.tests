// These tests run the real main on a simulated machine, which has a copy of example/.
import server/scenarios { CommandResult, run_command, write_file }

const example = embed "../../example/"

fn with_example(scene: fn()) {
  scenarios.run(main, autostart: false, () => {
    for (name, contents) in example { write_file("example/{name}", contents) }
    scene()
  })
}

fn printed(lines: [Str]) -> CommandResult { CommandResult { stdout: lines.join("\n") + "\n" } }

fn refused(exit_code: u8, message: Str) -> CommandResult {
  CommandResult { exit_code, stderr: "retention: {message}\n" }
}

test "every item is listed, each container before its contents" with scenarios {
  with_example(() => {
    expect run_command("example --on 2027-04-01 --brief") == printed([
      "box BOX-1: may be destroyed since 2027-04-01",
      "folder MILL: may be destroyed since 2027-04-01",
      "record LEASE-1: may be destroyed since 2027-04-01",
      "record INV-1: may be destroyed since 2027-04-01",
      "record INV-2: may be destroyed since 2025-07-01",
      "box BOX-2: on hold, and retained with no end date yet",
      "record PAY-1: on hold",
      "record PAY-2: retained with no end date yet",
      "record MIN-1: retained permanently",
    ])
  })
}

test "the items that are named are explained" with scenarios {
  with_example(() => {
    expect run_command("example INV-2 BOX-2 --on 2027-01-06") == printed([
      "record INV-2: may be destroyed since 2025-07-01",
      "  hold AUDIT on category finance, from 2024-01-15 through 2025-06-30",
      "  schedule FIN-7 of finance, inherited by invoices: 7 years after creation on 2016-02-29",
      "box BOX-2: on hold, and retained with no end date yet",
      "  via PAY-1: hold TRIBUNAL on matter employee:ann, from 2024-09-01 until it's lifted",
      "  via PAY-2: schedule PAY-6 of payroll: 6 years after employee:bo left, which hasn't happened",
    ])
  })
}

test "a mistake in the entries stops the run before it prints anything" with scenarios {
  with_example(() => {
    expect run_command("example INV-2 INV-3 --on 2027-01-06")
      == refused(1, "item INV-3 isn't listed")

    heading = "id,items,categories,matters,placed,lifted"
    write_file("example/holds.csv", "{heading}\nH,,,employee:anne,2020-01-01,\n")
    expect run_command("example --on 2027-01-06") == refused(
      1,
      "hold H names matter employee:anne, which no record mentions and no event still reports",
    )

    write_file("example/holds.csv", "{heading}\nH,BOX-1,,,2020-01-01,2019-01-01\n")
    expect run_command("example --on 2027-01-06")
      == refused(1, "hold H is lifted before it's placed")

    write_file("example/holds.csv", "{heading}\nH,BOX-1,,,1/1/2020,\n")
    expect run_command("example --on 2027-01-06")
      == refused(1, `holds.csv, line 2: "placed" must be a date such as 2027-01-31`)
  })
}

test "a missing file of holds isn't taken to mean that there are none" with scenarios {
  with_example(() => {
    for (name, contents) in example {
      if name != "holds.csv" { write_file("partial/{name}", contents) }
    }

    expect run_command("partial --on 2027-01-06")
      == refused(2, `"partial/holds.csv": no such file or folder`)
  })
}

test "a real date has to be given" with scenarios {
  with_example(() => {
    expect run_command("example").exit_code == 2
    expect run_command("example --on 2027-02-29").exit_code == 2
  })
}

// Changes one byte of one file, or cuts the file short there.
test "a damaged file is answered in full or refused, and never crashes" (
  file: u8,
  position: u16,
  new_byte: u8?,
) with scenarios {
  (name, contents) = example[Int(file) % example.size]
  var damaged = copy contents
  index = Int(position) % damaged.size
  if new_byte is some(byte) { damaged[index] = byte } else { damaged.truncate(index) }
  with_example(() => {
    write_file("example/{name}", damaged)
    ran = run_command("example --on 2027-01-06")
    if damaged.utf8() is none {
      expect ran.exit_code == 2 and ran.stdout == ""
    } else {
      expect ran.exit_code == 0 and ran.stderr == "" or ran.exit_code == 1 and ran.stdout == ""
    }
  })
}
