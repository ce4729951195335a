// Times for which pipes were shut.
import json { Json }
import ./spans { Span }

// With no `from` its pipes had never been open, and with no `until` they're still shut.
pub data Shutoff { id: Int, pipe_ids: List<Int>, from: Span?, until: Span? }
  where not (from is some(closed) and until is some(opened) and opened.earliest <= closed.latest)

pub Shutoff is Json { writes_null = true }
