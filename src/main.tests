import server/scenarios { CommandResult, run_command }
import ./settlement { Settlement }

const one_plot = `
  {
    "as_of": "2027-01-08",
    "zones": [{"id": "W2", "ratio": 0.5}],
    "plots": [{"id": "A", "zone": "W2", "land": 1000}],
    "buildings": [{"id": "house", "plot": "A", "floor_area": 300}],
    "applications": [
      {"id": "annex", "plot": "A", "filed": "2026-05-01", "priority": 1, "floor_area": 150}
    ]
  }
  `

fn with_tool(scene: fn()) {
  scenarios.run(main, autostart: false, files: [("town.json", one_plot)], scene)
}

// What the command says about the sample register after one replacement in it.
fn complaint(good: Str, bad: Str) -> Text {
  outcome = run_command("-", input: one_plot.replace(good, bad))
  expect outcome.exit_code == 1 and outcome.stdout == ""
  outcome.stderr.trim_prefix("floor-area: ").trim()
}

test "a register is read from a file or from standard input" with scenarios {
  with_tool(() => {
    outcome = run_command("--json town.json")
    expect outcome.exit_code == 0 and outcome == run_command("--json -", input: one_plot)
    expect json.decode<Settlement>(outcome.stdout).decisions[0].granted == 150
  })
}

test "a mistake in the register exits with 1, and says where it is" with scenarios {
  with_tool(() => {
    expect complaint(`"zone": "W2"`, `"zone": "W3"`) == "plot A names zone W3, which isn't listed"
    expect complaint("buildings", "bildings").contains("bildings")
    expect complaint("300", "-300") == `"buildings[0].floor_area": must be at least 0`
    expect complaint("300", "300.005")
      == `"buildings[0].floor_area": must have at most 2 digits after the point`
    expect complaint("1000", "1000000000.01")
      == `"plots[0].land": must be more than 0 and at most 1000000000`
    expect complaint("150", `150, "minimum": 151`)
      == `"applications[0]": has a minimum above its floor_area`
    expect complaint("2026-05-01", "2026-02-30")
      == `"applications[0].filed": must be a date, such as 2026-01-02`
  })
}

test "a building that's demolished on or before its date is a mistake" with scenarios {
  with_tool(() => {
    for day in ["2020-03-01", "2020-02-29"] {
      expect complaint("300", `300, "date": "2020-03-01", "demolished": "` + day + `"`)
        == `"buildings[0]": has to be demolished later than its date`
    }
  })
}

test "a zone beyond the register's bounds, or a division into one part, is a mistake"
    with scenarios {
  with_tool(() => {
    expect complaint("0.5", "1000.0001") == `"zones[0].ratio": must be 0 to 1000`
    expect complaint("0.5", `0.5, "max_given_percent": 100000.01`)
      == `"zones[0].max_given_percent": must be 0 to 100000`

    one_part = `{"plot": "A", "date": "2020-01-01", "parts": [{"id": "B", "land": 1000}]}`
    expect complaint(`"buildings"`, `"divisions": [` + one_part + `], "buildings"`)
      == `"divisions[0].parts": must have at least two parts`
  })
}

test "a file that can't be read exits with 2" with scenarios {
  with_tool(() => {
    expect run_command("x")
      == CommandResult { exit_code: 2, stderr: "floor-area: \"x\": no such file or folder\n" }
  })
}

const readme: [u8] = embed "../README.md"
const orchard_register: [u8] = embed "../examples/orchard.json"
const orchard_report: [u8] = embed "../examples/orchard.txt"
const flats_register: [u8] = embed "../examples/flats.json"
const flats_report: [u8] = embed "../examples/flats.txt"

test "the examples' reports" with scenarios {
  (input, printed) = each((orchard_register, orchard_report), (flats_register, flats_report))
  with_tool(() => {
    expect run_command("-", input: input.utf8_lossy())
      == CommandResult { stdout: printed.utf8_lossy() }
  })
}

test "README.md shows the examples as they run" {
  expect readme.contains(each(orchard_report, flats_register, flats_report))
}

// Registers, each with all that the command prints for it.
const golden = embed "golden/"

fn golden_file(name: Str) -> Text {
  (_, contents) = golden.first_where(file => file.0 == name) else panic("no such file")
  contents.utf8_lossy()
}

test "whole reports are as they were recorded" with scenarios {
  name = each(
    "limits_on_parts",
    "dates_and_borders",
    "priority_and_rounding",
    "nested_remainders",
    "consents_in_turn",
    "part_sells_all_the_land",
  )

  with_tool(() => {
    expect run_command("-", input: golden_file("{name}.json"))
      == CommandResult { stdout: golden_file("{name}.txt") }
  })
}

test "a whole settlement in JSON is as it was recorded" with scenarios {
  with_tool(() => {
    expect run_command("--json -", input: golden_file("replacement.json"))
      == CommandResult { stdout: golden_file("replacement.out.json") }
  })
}

test "a division that loses land is a mistake" with scenarios {
  with_tool(() => {
    parts = `[{"id": "east", "land": 500}, {"id": "west", "land": 499.99}]`
    divisions = `"divisions": [{"plot": "A", "date": "2015-01-01", "parts": ` + parts + `}]`
    expect complaint(`"buildings"`, divisions + `, "buildings"`)
      == "plot A has 1000.00 m² of land, but its parts have 999.99 m²"
  })
}

test "a report leaves out the sections that would be empty" with scenarios {
  with_tool(() => {
    expect run_command("-", input: `{"as_of": "2027-01-08", "zones": [], "plots": []}`).stdout
      == "Settlement as of 2027-01-08. All areas are floor areas in m².\n"
  })
}

test "JSON has `replaces` and `freed` only where a grant replaces a building" with scenarios {
  with_tool(() => {
    plain = run_command("--json town.json").stdout
    expect not plain.contains("replaces") and not plain.contains("freed")

    second = `{"id": "loft", "plot": "A", "filed": "2026-05-01", "priority": 2, "floor_area": 9, `
    input =
      one_plot.replace("150}", `350, "replaces": ["house"]}, ` + second + `"replaces": ["house"]}`)
    printed = run_command("--json -", input: input).stdout.replace(" ", "").replace("\n", "")
    expect printed.contains(
      `"granted":350.00,"replaces":["house"],"sources":[`
        + `{"area":300.00,"origin":{"land":"A"},"freed":true},{"area":50.00,"origin":{"land":"A"}}]}`
    )

    expect printed.contains(`"granted":0.00,"sources":[],"refusal":"already_replaced"}`)
  })
}

test "a building in the register may have `replaces`" with scenarios {
  with_tool(() => {
    flats = `300}, {"id": "flats", "plot": "A", "floor_area": 340, "date": "2026-03-02", `
    outcome =
      run_command("--json -", input: one_plot.replace("300", flats + `"replaces": ["house"]`))
    settled = json.decode<Settlement>(outcome.stdout)
    expect settled.plots[0].built == 340 and settled.decisions[0].granted == 150

    input = one_plot
      .replace("300", flats + `"replaces": ["house"]`)
      .replace("150", `150, "replaces": ["flats"]`)
    printed = run_command("--json -", input: input).stdout.replace(" ", "").replace("\n", "")
    expect printed.contains(
      `"available":0.00,"granted":0.00,"sources":[],"refusal":"old_buildings_stand"}`
    )

    expect complaint("300", flats + `"replaces": ["barn"]`)
      == "building flats names building barn, which isn't listed"
  })
}
