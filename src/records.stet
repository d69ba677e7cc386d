// Finds the days that broke the record.
import ./ledger { Ledger }
import ./stamps { Stamp }

// The day's rows end at point `end` of the trail.
pub data Record { at: Stamp, end: Size, total: i128 }

const max_records = 4

// The last few days that beat every day before them, best first. A day also has to beat the
// file's median, since anything is a record at the start.
pub fn find(ledger: Ledger) -> List<Record> {
  var days = List<Record>(), end = 0
  for rows in ledger.rows.chunks_by(row => row.at.day) {
    end += rows.size
    days.push(Record { at: rows[0].at, end, total: rows.sum(row => i128(row.amount)) })
  }

  sign = ledger.sign()
  var to_beat = days.map(day => sign * day.total).sorted()[(days.size - 1) / 2]
  var found = List<Record>()
  for day in days {
    if sign * day.total > to_beat {
      found.push(day)
      to_beat = sign * day.total
    }
  }

  best = found.last()?.end
  found.retain(day => day.end == best or not is_too_early(ledger, day.at))
  found.last_items(max_records).reversed()
}

// In a file of over four weeks, a record in the first is merely the first Friday or Saturday.
fn is_too_early(ledger: Ledger, at: Stamp) -> Bool {
  first = ledger.first().day
  ledger.last().day - first + 1 > 28 and at.day - first < 7
}
