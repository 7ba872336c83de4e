// How the text of an upload divides into dumps and bad lines, by the layout in README.md. It knows
// nothing of chunks. The Reader is proved to agree with this.

part transcript_lemmas

import ./layout { Problem }
import ./meaning { Meaning }
import ./written

// A dump's lines are those after its `dump` line, which has this number. The bad line that stopped
// them may clash with one of their threads.
pub spec data Passage { number: Int, label: Text, lines: List<Meaning> = [], clash: Int? = none }

// The reader has to give one event for each of these.
pub spec type Outcome = dump(Passage, is_cut_short: Bool) | bad_line(number: Int, Problem)

pub spec data Transcript {
  line_count: Int = 0,
  outcomes: List<Outcome> = [],
  open: Passage? = none,
  is_skipping: Bool = false,
}

// This is for an upload that may have more to come.
pub spec fn so_far(text: [u8]) -> Transcript { of_lines(whole_lines(text)) }

// This is for an upload that has ended.
pub spec fn of_upload(text: [u8]) -> Transcript {
  so_far(text).ended(meaning.of_text(last_line(text)))
}

// These lines have their line breaks.
pub spec fn whole_lines(text: [u8]) -> List<Meaning> {
  parts = text.parts('\n')
  parts[..parts.size - 1].map(part => meaning.of_text(part))
}

// This is whatever follows the last line break.
pub spec fn last_line(text: [u8]) -> [u8] {
  parts = text.parts('\n')
  parts[parts.size - 1]
}

pub spec fn of_lines(lines: [Meaning]) -> Transcript {
  last = lines.last() else return Transcript {}
  of_lines(lines[..lines.size - 1]).after(last)
}

pub spec fn Transcript.after(self, line: Meaning) -> Transcript {
  counted = Transcript { ..self, line_count: @line_count + 1 }
  problem = @refusal(line) else return counted.accepted(line)
  counted.refused(problem, @clash(line))
}

// The upload has ended with this line, which has no line break. Only `end` counts without one.
pub spec fn Transcript.ended(self, last: Meaning) -> Transcript {
  if last is :blank | :end { return @after(last).closed(is_cut_short: true, clash: none) }
  if @open is none { @after(:bad(:unfinished)) } else { @closed(is_cut_short: true, clash: none) }
}

pub spec fn Transcript.refusal(self, line: Meaning) -> Problem? {
  if @open is some(passage) {
    return written.refusal(written.threads_in(passage.lines), line)
  }

  match line {
    :blank | :dump(_) => none
    :bad(problem) => problem
    else => :outside_dump
  }
}

pub spec fn Transcript.clash(self, line: Meaning) -> Int? {
  written.clash(written.threads_in((try @open).lines), line)
}

pub spec fn Transcript.accepted(self, line: Meaning) -> Transcript {
  match line {
    :dump(label) => Transcript {
      ..@closed(is_cut_short: true, clash: none),
      open: Passage { number: @line_count, label },
      is_skipping: false,
    }
    :end => @closed(is_cut_short: false, clash: none)
    else => if @open is some(passage) {
      Transcript { ..self, open: Passage { ..passage, lines: passage.lines + [line] } }
    } else {
      self
    }
  }
}

pub spec fn Transcript.refused(self, problem: Problem, clash: Int?) -> Transcript {
  if @is_skipping { return self }

  cut = @closed(is_cut_short: true, clash)
  Transcript {
    ..cut,
    outcomes: cut.outcomes + [:bad_line(@line_count, problem)],
    is_skipping: true,
  }
}

pub spec fn Transcript.closed(self, is_cut_short: Bool, clash: Int?) -> Transcript {
  passage = @open else return self
  Transcript {
    ..self,
    outcomes: @outcomes + [:dump(Passage { ..passage, clash }, is_cut_short)],
    open: none,
  }
}

// Whatever the rules above do, no passage spans a `dump` or an `end`. It's one unbroken run of
// lines, from its `dump` line to the first that can't belong to it, and it's whole only if that is
// `end`.
pub spec fn is_one_dump(lines: [Meaning], passage: Passage, is_cut_short: Bool) -> Bool {
  stop = passage.number + passage.lines.size
  is_run(lines, passage)
    and if stop == lines.size {
      is_cut_short and passage.clash is none
    } else {
      is_cut_short == (lines[stop] is not :end)
        and passage.clash == written.clash(written.threads_in(passage.lines), lines[stop])
        and (lines[stop] is :dump(_) | :end
          or written.refusal(written.threads_in(passage.lines), lines[stop]) is not none)
    }
}

spec fn is_run(lines: [Meaning], passage: Passage) -> Bool {
  1 <= passage.number <= lines.size - passage.lines.size
    and lines[passage.number - 1] == :dump(passage.label)
    and lines[passage.number..passage.number + passage.lines.size] == passage.lines
    and every line in passage.lines { line is not :dump(_) | :end | :bad(_) }
}

// These are the lines that count, once an upload has ended.
pub spec fn trusted_lines(text: [u8]) -> List<Meaning> {
  last = meaning.of_text(last_line(text))
  if last is :blank | :end { whole_lines(text) + [last] } else { whole_lines(text) }
}

// In an upload that has ended, no dump is mixed with another, and none is lost or reported twice.
pub proof fn each_dump_is_reported_alone(text: [u8]) {
  spec lines = trusted_lines(text)
  spec outcomes = of_upload(text).outcomes
  claim every outcome in outcomes {
    if outcome is :dump(passage, is_cut_short) { is_one_dump(lines, passage, is_cut_short) }
  }

  claim outcomes.count(outcome => outcome is :dump(_, _)) == lines.count(line => line is :dump(_))

  passages_are_runs(lines)
  dumps_are_counted(lines)
}

// A crash may have left NULs in place of any number of lines. No dump has one on any of its lines,
// from its `dump` line to its `end`.
pub proof fn no_dump_uses_a_nul(text: [u8]) {
  claim every outcome in of_upload(text).outcomes {
    if outcome is :dump(passage, is_cut_short) {
      stop = passage.number + passage.lines.size + if is_cut_short { 0 } else { 1 }
      every at in passage.number - 1..stop { not text.parts('\n')[at].has(0) }
    }
  }

  each_dump_is_reported_alone(text)
  prove trusted_lines(text).size <= text.parts('\n').size
  prove every at, line in trusted_lines(text) { line == meaning.of_text(text.parts('\n')[at]) }
}
