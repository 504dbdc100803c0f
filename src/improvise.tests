// What each laptop shows when the script is run afresh, without the line that has its name.
fn final_reports(options: Options) -> List<Text> {
  var session = Session(), reports = List<Text>()
  for line in script(options) {
    output = session.run_line(line)
    if line.starts_with("show") and output.cut('\n') is (_, some(report)) { reports.push(report) }
  }

  reports
}

type Few = Int where 1 <= it <= 5

test "every laptop shows the same report in the end" (
  seed: Size,
  laptops: Few,
  results: Few,
  steps: u8,
) {
  reports = final_reports(Options { seed, laptops, results, steps })
  expect reports.size == laptops
  expect Set.of(reports).size == 1
}

test "the scripts reach every kind of trouble" {
  reports = List.filled_by(20, seed => final_reports(Options { seed }).join(""))
  for sign in [
    "also by", "is disputed", "Disputed proofs", "Circular", "another look", "waits for",
  ] {
    expect reports.any(report => report.contains(sign))
  }
}

test "a proof isn't rechecked while another form of it uses a disputed result" {
  expect final_reports(Options { seed: 2, laptops: 2, results: 2, steps: 90 }).size == 2
}
