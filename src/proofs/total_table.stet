// Shows that adding up a table's rows gives the same as adding up the half hours that they show.
part of total_table

proof fn rows_add_up_as_parts(rows: [Summary], all: [Part]) {
  spec measured = rows.sum(row => uptake_if(row, :measured))
  spec filled = rows.sum(row => uptake_if(row, :filled))

  require rows.size == all.size
  require every index, row in rows { counts_as(row, all[index]) }

  claim rows.count(row => row.status is :measured) == all.count(part => part.value is :measured(_))
  claim rows.count(row => row.grade is some(:poor)) == all.count(part => part.is_poor)
  claim rows.count(row => row.status is :filled) == all.count(part => part.value is :filled(_))
  claim rows.count(row => row.status is :missing) == all.count(part => part.value is :missing)
  claim rows.count(row => row.status is :pending) == all.count(part => part.value is :pending)
  claim measured == all.sum(part => totals.measured_part(part))
  claim filled == all.sum(part => totals.filled_part(part))
  claim rows.sum(row => row.uptake else 0) == measured + filled

  if rows.size > 0 {
    rows_add_up_as_parts(rows[..rows.size - 1], all[..all.size - 1])
  }
}
