// The functions that Go calls, through C. Events cross as a JSON array, so that the Go side needs
// no unsafe code to walk a report.

import json
import threaddump { Reader }

export fn new_reader() -> Reader { Reader() }

export fn push(edit reader: Reader, chunk: [u8]) -> Text { json.encode(reader.push(chunk)) }

export fn end_upload(edit reader: Reader) -> Text { json.encode(reader.end_upload()) }
