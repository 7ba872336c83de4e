import threaddump { Event, Reader, Report }

pub fn events_of(upload: [u8]) -> List<Event> {
  var reader = Reader()
  events = reader.push(upload)
  events + reader.end_upload()
}

// The reports on an upload that has no bad line.
pub fn reports_of(upload: Str) -> List<Report> {
  events_of(upload).map(event => match event {
    :report(report) => copy report
    :bad_line(bad) => panic("line {bad.number} is bad")
  })
}

// The report on one whole dump, which has these lines. A semicolon stands for a line break.
pub fn report_of(lines: Str) -> Report { reports_of("dump;{lines};end;".replace(";", "\n"))[0] }

// Gives one Reader an upload for each dump. A dump with no `end` is cut short.
pub fn reports_on(dumps: [Text]) -> List<Report> {
  var reader = Reader(), reports = List<Report>()
  for dump in dumps {
    events = reader.push("dump;{dump};".replace(";", "\n")) + reader.end_upload()
    [:report(report)] = events else panic("each upload has one good dump")
    reports.push(report)
  }

  reports
}
