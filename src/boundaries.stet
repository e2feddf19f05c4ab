// Splits multiparts at their boundaries. The lines that could be boundaries are found once for the
// whole file, so that a part isn't searched again for each multipart that it's inside.

pub data Stretch { start: Size, end: Size }

// Each line that begins with two dashes, by what follows them. The lines are in order.
pub type Boundaries { lines: Map<List<u8>, List<Stretch>> }

pub data Split {
  parts: List<Stretch> = [],
  outside: List<Stretch> = [],  // before the first boundary, and then after each closing one
  is_closed: Bool = false,      // The last boundary is a closing one, and no other is.
}

pub fn Boundaries.of(file: [u8]) -> Boundaries {
  var lines = Map<List<u8>, List<Stretch>>(), start = 0
  while start < file.size {
    end = min(start + file[start..].find_or_end('\n') + 1, file.size)
    if file[start..end].strip_prefix("--") is some(rest) {
      lines.get_or_insert(rest.trim_end(), []).push(Stretch { start, end })
    }

    start = end
  }

  Boundaries { lines }
}

// A part that comes after a closing boundary still counts, since some apps show it.
pub fn Boundaries.split(self, body: Stretch, boundary: [u8]) -> Split {
  if boundary.is_empty() { return Split {} }

  closings = @within(body, concat([boundary, "--"])).map(line => (line, true))
  var lines = @within(body, boundary).map(line => (line, false)) + closings
  lines.sort_by_int(((line, _)) => line.start)

  var split = Split {}, start = body.start, is_in_part = false
  for (line, is_closing) in lines {
    split.add(Stretch { start, end: line.start }, is_in_part)
    start = line.end
    is_in_part = not is_closing
  }

  split.add(Stretch { start, end: body.end }, is_in_part)
  split.is_closed = closings.size == 1 and not is_in_part
  split
}

fn Split.add(edit self, stretch: Stretch, is_part: Bool) {
  if is_part { @parts.push(stretch) } else { @outside.push(stretch) }
}

fn Boundaries.within(self, body: Stretch, boundary: [u8]) -> [Stretch] {
  lines = @lines.get(boundary) else return []
  lines[
    lines.partition_point(line => line.start < body.start)..lines.partition_point(
      line => line.end <= body.end
    )
  ]
}

// Whether an app could take a line that's outside the parts for a boundary. It may only begin like
// one, or fit another reading of the Content-Type, such as a second boundary.
pub fn is_stray(line: [u8], boundary: [u8], content_type: [u8]) -> Bool {
  rest = line.trim().strip_prefix("--") else return false
  not rest.is_empty() and (rest.starts_with(boundary) or content_type.contains(rest))
}
