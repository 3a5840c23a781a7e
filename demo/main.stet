// A program that uses the package. An importer crashes on a file of 1,000 records, and this finds
// the ones that are to blame.
import minimiser { Minimiser, Verdict }

// A header, and then payments. One of those is refunded before it has been made.
fn sample_records() -> List<Text> {
  var records = List.filled_by(1000, id => "pay {id}")
  records[0] = "header"
  records[300] = "refund 700"
  records
}

// Stands in for the real importer, which crashes on a payment that it has already seen refunded.
fn try_import(records: [Text]) -> Verdict {
  // It refuses a file with no header, which says nothing about the crash.
  if records.first() != "header" { return :unresolved }

  var refunded = Set<Text>()
  for record in records {
    if record.strip_prefix("refund ") is some(id) { refunded.add(id) }
    if record.strip_prefix("pay ") is some(id) and refunded.has(id) { return :failed }
  }

  :passed
}

fn main() {
  var search = Minimiser.new(sample_records())
  while search.proposal() is some(records) {
    verdict = try_import(records)
    search.report(verdict)
    if verdict is :failed { Console.print("{search.progress()}") }
  }

  Console.print("Finished: {search.progress()}")
  for record in search.current() { Console.print("  {record}") }
}
