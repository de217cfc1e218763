// Every night that she has worked, so that she can see whether a finding holds up.
import fields
import extra/data_table

import ../rules/findings { Cue }
import ../rules/logbook { Logbook }
import ../wording

// The last three are the points that each cue gained her.
data Night { night: Int, score: Int, stretch: F64, lampposts: Int, bends: Int, hills: Int }
Night is fields.Fields

fn summarize(logbook: Logbook, night: Size) -> Night {
  roads = findings.roads_of(logbook, night)
  overall = findings.average(roads)
  Night {
    night: night + 1,
    score: overall.score,
    stretch: overall.stretch,
    lampposts: findings.compare(roads, :lampposts).gain(),
    bends: findings.compare(roads, :bends).gain(),
    hills: findings.compare(roads, :hills).gain(),
  }
}

fn signed(points: Int) -> Text {
  if points > 0 { "+{points}" } else { "{points}" }
}

pub view Nights(logbook: Logbook) {
  live rows =
    List.filled_by(logbook.finished_nights(), night => summarize(logbook, night)).reversed()
  live columns = [
    data_table.column("night", "Night"),
    data_table.column("score", "Score", numeric: true),
    data_table.column("stretch", "Stretch", numeric: true),
    data_table.column("lampposts", "Lampposts", numeric: true),
    data_table.column("bends", "Bends", numeric: true),
    data_table.column("hills", "Hills", numeric: true),
  ]
  live table = data_table.table(@rows, row => "{row.night}", @columns, is_paged: false)

  <section>
    <h3>"Night by night"</h3>
    <data_table.Table table={@table} label="Night by night">
      view cell(row, field) {
        match field {
          "night" => "Night {row.night}"
          "stretch" => "{wording.times(row.stretch)}"
          "lampposts" => "{signed(row.lampposts)}"
          "bends" => "{signed(row.bends)}"
          "hills" => "{signed(row.hills)}"
          else => "{@table.cell_text(row, field)}"
        }
      }
    </data_table.Table>
  </section>
}
