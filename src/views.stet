// What the safety office reads. A range is rounded outward to whole seconds, so it stays true.
import unicode
import zone { Zone }
import ./placement { Length, Window }
import ./timeline { Stretch }

fn hours_text(seconds: Int) -> Text {
  "{seconds / 3600}:{(seconds / 60 % 60).zero_pad(2)}:{(seconds % 60).zero_pad(2)}"
}

fn amount_text(least_ms: Int, most_ms: Int?) -> Text {
  least = hours_text(least_ms.floor_div(1000))
  most = hours_text((most_ms else return "{least} or more").ceil_div(1000))
  if least == most { least } else { "{least} to {most}" }
}

fn length_text(length: Length) -> Text { amount_text(length.shortest, length.longest) }

fn time_text(seconds: Int?, home: Zone) -> Text {
  home.format("%Y-%m-%d %H:%M:%S %Z", Moment.from_seconds(seconds else return "unknown"))
}

fn window_cells(window: Window, home: Zone) -> (Text, Text) {
  (
    time_text(window.earliest.map(ms => ms.floor_div(1000)), home),
    time_text(window.latest.map(ms => ms.ceil_div(1000)), home),
  )
}

// Lists the stretches in their recorded order. Each ends as the next begins.
pub fn timeline_table(stretches: [Stretch], home: Zone) -> Text {
  var rows: List<List<Text>> = [
    ["entry", "began at the earliest", "at the latest", "status", "lasted"],
  ]
  for stretch in stretches {
    (earliest, latest) = window_cells(stretch.start, home)
    rows.push([stretch.from, earliest, latest, stretch.status.title, length_text(stretch.length)])
  }

  if stretches.last() is some(last) {
    (earliest, latest) = window_cells(last.end, home)
    rows.push([last.to, earliest, latest, "unknown (end of the log)"])
  }

  unicode.format_table(rows, [])
}
