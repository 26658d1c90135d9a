// Words what the commands print.
import unicode
import ./timing { Timeline }

// The heading and the total are comments, so that the table can be edited and read as an order.
pub fn road_map(timeline: Timeline) -> Text {
  var rows: List<List<Text>> = [["# Section", "Bars", "Start", "End"]]
  for row in timeline.rows {
    bars = "{row.first_bar}-{row.last_bar}"
    rows.push(["{row.playing}", bars, timeline.clock(row.start), timeline.clock(row.end)])
  }

  columns = unicode.format_table(rows, [:left, :right, :right, :right])
  "{columns}# {timeline.bars().with_noun("bar", "bars")}, {timeline.clock(timeline.length())}\n"
}
