// A settlement as plain text, for people to read.
import unicode { Align }
import ./settlement {
  Decision, Obstacle, PlotStatement, Refusal, Remainder, Settlement, TransferOutcome,
}
import ./source { Origin }

pub fn text(settled: Settlement) -> Text {
  var report = "Settlement as of {settled.as_of}. All areas are floor areas in m².\n"
  for (title, body) in [
    ("Plots", plot_table(settled.plots)),
    (
      "Contested remainders",
      settled.contested.map(remainder => remainder_line(remainder)).join(""),
    ),
    ("Transfers", transfer_table(settled.transfers)),
    (
      "Applications, in the order served",
      settled.decisions.map(decision => decision_lines(decision)).join(""),
    ),
  ] {
    if not body.is_empty() { report.add("\n{title}\n{body}") }
  }

  report
}

fn plot_table(plots: [PlotStatement]) -> Text {
  rows = plots.map(plot => {
    areas = [
      plot.entitlement,
      plot.received,
      plot.given,
      plot.built,
      plot.overbuilt,
      plot.retained,
      plot.granted,
      plot.remaining,
    ]
    names: List<Text> = [plot.id, plot.part_of else "-"]
    names + areas.map(area => area.text())
  })

  table_of(
    "plot|part of|entitlement|received|given|built|overbuilt|retained|granted|remaining",
    rows,
    2,
    8,
  )
}

fn remainder_line(remainder: Remainder) -> Text {
  stakes = remainder.stakes.map(stake => "{stake.part} (up to {stake.area})").join(", ")
  "{remainder.unused} left of {remainder.plot} is shared by {stakes}\n"
}

fn transfer_table(transfers: [TransferOutcome]) -> Text {
  rows = transfers.map(transfer => {
    var cells: List<Text> = [
      transfer.id,
      "{transfer.date}",
      transfer.from,
      transfer.to,
      "{transfer.recorded}",
      "{transfer.moved}",
    ]
    if transfer.obstacle is some(obstacle) { cells.push(obstacle_text(obstacle)) }
    cells
  })

  table_of("transfer|date|from|to|recorded|moved", rows, 4, 2)
}

// The first columns hold names, and the next hold numbers. With no rows, there's no table.
fn table_of(header: Str, rows: [List<Text>], name_columns: Size, number_columns: Size) -> Text {
  if rows.is_empty() { return "" }
  var lines: List<List<Text>> = [header.split('|').map(title => copy title)]
  lines.extend(rows)
  unicode.format_table(
    lines,
    List.filled(name_columns, Align.left) + List.filled(number_columns, Align.right),
  )
}

fn decision_lines(decision: Decision) -> Text {
  subject = "{decision.application} on {decision.plot}"
  if decision.refusal is some(refusal) {
    return "{subject}: refused {decision.requested}, as {refusal_text(refusal, decision)}\n"
  }

  replacing = if decision.replaces is some(ids) { ", replacing " + ids.join(", ") } else { "" }
  var lines = "{subject}: granted {decision.granted} of {decision.requested}{replacing}\n"
  for draw in decision.sources {
    freed = if draw.freed { ", freed by demolition" } else { "" }
    lines.add("  {draw.area} from {origin_text(draw.origin)}{freed}\n")
  }

  lines
}

fn origin_text(origin: Origin) -> Text {
  route = if origin.transfer is some(transfer) { ", by transfer {transfer}" } else { "" }
  "the land of {origin.land}{route}"
}

fn refusal_text(refusal: Refusal, decision: Decision) -> Text {
  building = decision.refused_for else "a building"
  match refusal {
    :not_yet_filed => "it's filed after the day of the settlement"
    :plot_not_yet_created => "the plot doesn't exist yet"
    :plot_divided => "the plot has been divided"
    :building_elsewhere => "{building} stands on another plot"
    :already_replaced => "{building} is already being replaced"
    :old_buildings_stand => "the old buildings of {building} still stand"
    :too_little_area => "{decision.available} is left"
  }
}

table obstacle_text(obstacle: Obstacle) -> Str {
  :not_yet_in_effect    => "not yet in effect"
  :plot_not_yet_created => "void: a plot didn't exist yet"
  :plot_divided         => "void: a plot had been divided"
  :not_adjoining        => "void: the plots don't adjoin"
  :other_zone           => "void: the plots are in different zones"
  :too_little_unused    => "cut to the giver's unused area"
  :giving_limit         => "cut to the limit on giving"
  :receiving_limit      => "cut to the limit on receiving"
}
