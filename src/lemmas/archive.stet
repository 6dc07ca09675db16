// Why sorting a log and cutting it into runs gives each address just its own rows.
part of archive

// There's a list of rows for each address in the log, in order of address.
spec fn are_histories_in(log: [Row], histories: [[Row]]) -> Bool {
  opaque
  (every history in histories {
    history.size > 0 and every row in history { row.address == history[0].address and log.has(row) }
  })
    and (every j in 0..histories.size {
      every i in 0..j { histories[i][0].address < histories[j][0].address }
    })
    and every row in log {
      any history in histories { history.has(row) }
    }
}

proof fn histories_fit_same_rows(a: [Row], b: [Row], histories: [[Row]]) {
  require are_same_rows(a, b), are_histories_in(a, histories)
  claim are_histories_in(b, histories)
}

proof fn sorted_runs(rows: [Row]) {
  require every j in 0..rows.size {
    every i in 0..j { rows[i].address <= rows[j].address }
  }

  claim are_histories_in(rows, rows.chunks_by(address_of))
  decreases rows.size

  if rows.size > 0 {
    runs = rows.chunks_by(address_of)
    rest = rows[runs[0].size..]
    sorted_runs(rest)
    prove identical(runs, [rows[..runs[0].size]] + rest.chunks_by(address_of))
    prove every row in runs[0] { row.address == rows[0].address }
    prove if rest.size > 0 { rows[0].address < rest[0].address }
    prove every row in rest { rows[0].address < row.address }
  }
}

proof fn has_own_rows(log: [Row], histories: [[Row]], id: Int) {
  require are_histories_in(log, histories), 0 <= id < histories.size
  claim are_same_rows(histories[id], rows_for(log, histories[id][0].address))
}

proof fn history_fits_same_rows(a: [Row], b: [Row], spells: [Spell], captures: [Capture]) {
  require are_same_rows(a, b), is_history_of(a, spells, captures)
  claim is_history_of(b, spells, captures)

  timeline.spells_fit_same_rows(a, b, spells)
  prove every row in a { shows_content(a, row) == shows_content(b, row) }
}
