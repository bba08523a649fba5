import ./helpers { Sketches, records_of, sketched_source }
import ./schedules
import ./sessions

// Whether a row of the printed graph leads from one template to the other, and lists this table.
fn has_row(graph: Str, start: Int, end: Int, table_name: Str) -> Bool {
  graph.lines().any(line => {
    words = line.words().map(word => word.trim_suffix(","))
    words.size > 3 and words[..3].join(" ") == "t{start} -> t{end}" and words[3..].has(table_name)
  })
}

test "whenever one session loses to another, the printed graph has that conflict" (
  sketches: Sketches,
) {
  written = templates.parse(sketched_source(sketches))
  graph = conflict_graph(written)
  for loser in 0..written.size {
    for winner in 0..written.size {
      schedule = schedules.parse("p begin t{loser}(1, 1)\nq run t{winner}(1, 1)\np commit", written)
      trace = sessions.play(records_of(""), written, schedule).trace
      if trace.last()?.happening is some(:lost(clash)) {
        expect has_row(graph, winner, loser, "{clash}".cut('[').0)
      }
    }
  }
}
