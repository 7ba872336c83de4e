// In all the text that these helpers are given, a semicolon stands for a line break.

import threaddump { BadLine, Event, Reader, Report }

fn Reader.read_all(edit self, upload: [u8]) -> List<Event> {
  events = @push(upload.replace(";", "\n"))
  events + @end_upload()
}

// All that a new Reader returns for this upload.
pub fn events_of(upload: [u8]) -> List<Event> {
  var reader = Reader()
  reader.read_all(upload)
}

pub fn reports_among(events: [Event]) -> List<Report> {
  events.filter_map(event => if event is :report(report) { copy report } else { none })
}

pub fn bad_lines_among(events: [Event]) -> List<BadLine> {
  events.filter_map(event => if event is :bad_line(bad) { copy bad } else { none })
}

// The reports on an upload that has no bad line.
pub fn read_upload(upload: Str) -> List<Report> {
  events = events_of(upload)
  expect bad_lines_among(events) == []
  reports_among(events)
}

// The report on one whole dump, which has these lines between its `dump` and its `end`.
pub fn read_whole_dump(lines: Str) -> Report { read_upload("dump;{lines};end;")[0] }

// The two events for an upload of one dump that a bad line cuts short.
pub fn read_damaged_dump(upload: Str) -> (Report, BadLine) {
  [:report(report), :bad_line(bad)] = events_of(upload) else panic("not a report and a bad line")
  (report, bad)
}

// Gives one Reader an upload for each dump, which has these lines after its `dump`. One with no
// `end` is cut short.
pub fn read_series(dumps: [Text]) -> List<Report> {
  var reader = Reader(), reports = List<Report>()
  for dump in dumps {
    [:report(report)] = reader.read_all("dump;{dump};") else panic("each upload has one good dump")
    reports.push(report)
  }

  reports
}
