// Where every seed of this round has gone, and what each design has scored.
import fields
import extra/data_table { column }
import ../exhibit
import ../report { Progress }
import ../rules/entry { Hue }
import ./tables { ColumnHeading, TableSection }
import ./words { meters_in_words, reach_in_words }

// The Longest column shows `longest`, and is sorted by `longest_rank`.
data Standing {
  hue: Hue,
  aloft: Int,
  sunlit: Int,
  shaded: Int,
  caught: Int,
  blown_away: Int,
  usual: Int?,
  longest: Text,
  longest_rank: Int?,
  points: Int,
}

Standing is fields.Fields

fn Standing.new(progress: Progress) -> Standing {
  (tally, longest) = (progress.tally, progress.longest)
  Standing {
    hue: progress.hue,
    aloft: tally.aloft,
    sunlit: tally.sunlit,
    shaded: tally.shaded,
    caught: tally.caught,
    blown_away: tally.blown_away,
    usual: progress.usual,
    longest: reach_in_words(longest),
    longest_rank: longest?.rank(),
    points: progress.points,
  }
}

pub view Scoreboard() {
  live standings = exhibit.summary.round.map(progress => Standing(progress))
  live released = exhibit.summary.round[0].tally.released
  live best = @standings.map(standing => standing.points).max() else 0
  live columns = [
    column("hue", "Seed", cell_class: "broad first-line"),
    column("points", "Points", numeric: true, cell_class: "points broad first-line"),
    column("sunlit", "Sun", numeric: true),
    column("shaded", "Shade", numeric: true),
    column("caught", "Trees", numeric: true),
    column("blown_away", "Gone", numeric: true),
    column("aloft", "Flying", numeric: true),
    column("usual", "Usual", numeric: true, cell_class: "first-line"),
    column("longest_rank", "Longest", numeric: true, cell_class: "first-line"),
  ]
  live table = data_table.table(@standings, standing => standing.hue.name, @columns)

  <TableSection
    class="scoreboard"
    title="This round: {@released.with_commas()} of each"
    note="In the sun, a seed scores its kernel × the clearing's number."
  >
    <data_table.Table table={@table} label="This round" cards={false}>
      view header(index, heading) {
        <ColumnHeading table={@table} index={index} column={heading}/>
      }
      view cell(standing, field) {
        match field {
          "hue" => {
            <span class="swatch" style.background-color={standing.hue.css}></span>
            " {standing.hue.title}"
          }
          "points" => <strong class.best={standing.points == @best and @best > 0}>
            {standing.points.with_commas()}
          </strong>
          "usual" => "{meters_in_words(standing.usual)}"
          "longest_rank" => "{standing.longest}"
          "sunlit" => "{standing.sunlit.with_commas()}"
          "shaded" => "{standing.shaded.with_commas()}"
          "caught" => "{standing.caught.with_commas()}"
          "blown_away" => "{standing.blown_away.with_commas()}"
          else => "{standing.aloft.with_commas()}"
        }
      }
    </data_table.Table>
    <Ledger/>
  </TableSection>
}

view Ledger() {
  live all = exhibit.summary.ledger
  live parts = [
    (@all.sunlit, "sun"),
    (@all.shaded, "shade"),
    (@all.caught, "trees"),
    (@all.blown_away, "gone"),
    (@all.aloft, "flying"),
  ].map(((count, place)) => "{count.with_commas()} {place}")

  <small class="ledger">
    "All {@all.released.with_commas()} seeds so far = {@parts.join(" + ")}"
  </small>
}
