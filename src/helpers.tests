// Helpers for the tests of several modules. Those that run the command are in main.tests.
import ./domains { Domains }
import ./host { Host }
import ./reading
import ./reasons { Reason }
import ./report
import ./sections { Format }
import ./warnings { Warning }

pub const company_list = "sikapay.com.gh\nsikapay.com\n"

// Returns the item that a generated byte picks.
pub fn picked<T>(items: [T], pick: u8) -> read T { items[Int(pick) % items.size] }

pub fn join_picked(scraps: [Str], picks: [u8], separator: Str = "") -> Text {
  picks.map(pick => picked(scraps, pick)).join(separator)
}

pub fn report_on(file: [u8], format: Format = :bare(:html)) -> Text {
  report.write(sections.of_file(file, format, Domains.parse(company_list))).text()
}

pub fn warnings_for(markup: Str, list: Str = company_list) -> List<Warning> {
  ours = Domains.parse(list)
  warnings.find(reading.read_as(:html, markup, ours), ours)
}

pub fn reasons_for(markup: Str) -> List<Reason> {
  warnings_for(markup).flat_map(warning => copy warning.reasons)
}

pub fn link_to(address: Str, label: Str = "Click") -> List<Reason> {
  reasons_for("<a href='{address}'>{label}</a>")
}

pub fn mail_reasons(headers: Str) -> List<Reason> {
  sections.of_file("{headers}\n\n", :mail, Domains.parse("sikapay.com"))[0].warnings
    .flat_map(warning => copy warning.reasons)
}

pub fn host_of(name: Str) -> Host { Host.parse(name) else panic("not a host") }

pub fn outside(name: Str) -> Reason { :outside(host_of(name)) }
