// Helpers for the tests of several modules. Those that run the command are in main.tests.
import ./domains { Domains }
import ./report
import ./sections { Format }

pub const company_list = "sikapay.com.gh\nsikapay.com\n"

// Returns the item that a generated byte picks.
pub fn picked<T>(items: [T], pick: u8) -> read T { items[Int(pick) % items.size] }

pub fn join_picked(scraps: [Str], picks: [u8], separator: Str = "") -> Text {
  picks.map(pick => picked(scraps, pick)).join(separator)
}

pub fn report_on(file: [u8], format: Format = :bare(:html)) -> Text {
  report.write(sections.of_file(file, format, Domains.parse(company_list))).text()
}
