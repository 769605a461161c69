// Every design that has been released, with its trials and the colors of its paint.
import fields
import extra/data_table { Column, Query, column }
import ../exhibit
import ../rows { Row, starred_in, total_column }
import ../rules/design { Design, Notch, Share }
import ../rules/entry { Hue }
import ../rules/wind { Recording }
import ./specimen { Thumbnail }
import ./tables { ColumnHeading, TableSection }
import ./words { balance_in_words, blank, meters_in_words, reach_in_words }

// A row as it's written. `points` has one for each recording, and then the total.
data Line {
  wing: Share,
  balance: Notch,
  hues: List<Hue>,
  points: List<Points>,
  usual: Text,
  longest: Text,
}

Line is fields.Fields

// A cell of points, as it's written.
data Points { text: Text, has_star: Bool }

fn lines_of(rows: [Row], chosen: Recording) -> List<Line> {
  starred = List.filled_by(total_column + 1, at => starred_in(rows, at))
  rows.map(row => {
    score = row.trials[Int(chosen)].score()
    Line {
      wing: row.design.wing,
      balance: row.design.balance,
      hues: row.hues,
      points: List.filled_by(starred.size, at => points_of(row, at, starred[at])),
      usual: meters_in_words(score?.usual),
      longest: reach_in_words(score?.longest),
    }
  })
}

fn points_of(row: Row, at: Int, starred: Int?) -> Points {
  if row.points_in(at) is some(points) {
    return Points { text: points.with_commas(), has_star: starred == points }
  }

  is_flying = row.trials.get(at) is some(:flying(_))
  Points { text: if is_flying { "flying" } else { blank }, has_star: false }
}

fn points_column(field: Str, label: Str, is_chosen: Bool = false) -> Column {
  cell_class: HtmlName? = if is_chosen { "chosen" } else { none }
  column(field, label, numeric: true, cell_class: cell_class, has_data: false)
}

pub view Notebook() {
  live chosen = exhibit.summary.recording
  live lines = lines_of(exhibit.summary.rows, @chosen)
  live columns = [
    column("design", "Seed", cell_class: "first-line", has_data: false),
    column("paint", "Paint", cell_class: "first-line", has_data: false),
    points_column("morning", "Morning", is_chosen: @chosen == :morning),
    points_column("noon", "Noon", is_chosen: @chosen == :noon),
    points_column("evening", "Evening", is_chosen: @chosen == :evening),
    points_column("total", "Total"),
    column("usual", "Usual", sortable: false, numeric: true, cell_class: "usual"),
    column("longest", "Longest", sortable: false, numeric: true, cell_class: "longest"),
    Column {
      ..data_table.actions_column("Bring back"),
      cell_class: "table-actions bring-back first-line",
    },
  ]

  // The rows are all on one page, since an unpaged table's can't vary in height.
  live query = Query { page_size: @lines.size }
  live table = data_table.table(@lines, line => "{line.wing} {line.balance}", @columns, @query)

  <TableSection
    class="notebook"
    title="Fair trials"
    note="Order, Usual and Longest: {@chosen.title}"
  >
    <data_table.Table table={@table} label="Fair trials" cards={false}>
      view header(index, heading) {
        <ColumnHeading table={@table} index={index} column={heading}/>
      }
      view cell(line, field) {
        match field {
          "design" => <DesignCell line={line}/>
          "paint" => <PaintCell hues={line.hues}/>
          "morning" => <PointsCell points={line.points[0]}/>
          "noon" => <PointsCell points={line.points[1]}/>
          "evening" => <PointsCell points={line.points[2]}/>
          "total" => <PointsCell points={line.points[total_column]}/>
          "usual" => "{line.usual}"
          "longest" => "{line.longest}"
          else => <button
            aria-label="Bring back wing {line.wing}, {balance_in_words(line.balance)}"
            on.click={exhibit.reshape(Design(line.wing, line.balance))}
          >
            "Bring back"
          </button>
        }
      }
    </data_table.Table>
  </TableSection>
}

view DesignCell(line: Line) {
  <div class="design" style.--hue={line.hues.first()?.css else "#8d857c"}>
    <Thumbnail shape={Design(line.wing, line.balance)}/>
    <span>"Wing {line.wing} " <small>{balance_in_words(line.balance)}</small></span>
  </div>
}

view PaintCell(hues: List<Hue>) {
  <div class="paint">
    if hues.is_empty() { <span class="muted">"No paint"</span> }
    for hue in hues {
      <span><span class="swatch" style.background-color={hue.css}></span>" {hue.title}"</span>
    }
  </div>
}

view PointsCell(points: Points) {
  <span class.star={points.has_star}>
    if points.has_star { "★" }
    {points.text}
  </span>
}
