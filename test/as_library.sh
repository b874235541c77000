#!/bin/sh
# Another project adds this one, and uses it as README.md says.
set -e
library=$(cd "$(dirname "$0")/.." && pwd)
stet new user tool empty > /dev/null
cd user
stet add "$library" office/floor_area

cat > src/main.stet <<'STET'
import json
import time { Date }
import office/floor_area { Application, Building, Plot, Register, Zone }

fn print_grants(register: Register) {
  settled = floor_area.settle(register) catch problem { return Console.print("{problem}") }
  for decision in settled.decisions {
    for draw in decision.sources {
      Console.print("{decision.application} {draw.area} {draw.origin.land} {draw.freed} {decision.replaces else []}")
    }
  }
}

fn main() {
  today = Date.of(2027, 1, 8) else panic("that's a date")
  register = Register {
    as_of: today,
    zones: [Zone { id: "W2", ratio: 0.5 }],
    plots: [Plot { id: "A", zone: "W2", land: 1000 }],
    buildings: [
      Building { id: "barn", plot: "A", floor_area: 400, demolished: today },
      Building { id: "shed", plot: "A", floor_area: 100 },
      Building { id: "hut", plot: "A", floor_area: 200 },
      Building { id: "loft", plot: "A", floor_area: 250, date: today, replaces: ["hut"] },
    ],
    applications: [
      Application { id: "annex", plot: "A", filed: today, priority: 1, floor_area: 150 },
      Application { id: "hall", plot: "A", filed: today, priority: 2, floor_area: 90, replaces: ["shed"] },
    ],
  }

  print_grants(json.decode_strict<Register>(json.encode(register)))
  print_grants(Register { ..register, zones: [] })
}
STET

stet run src/main.stet > printed
diff - printed <<'TEXT'
annex 150.00 A false []
hall 90.00 A true ["shed"]
plot A names zone W2, which isn't listed
TEXT
