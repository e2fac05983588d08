// Keeps a career in a file between sittings.
import bytes
import crc
import file_changes { Snapshot }
import io
import ./career { Career }

// A file holds this line, a checksum of the rest, and the career.
const heading = "Eleven Who Know Each Other\n"

pub data NotASave {}

fn encode(career: Career) -> List<u8> {
  body = bytes.encode(career)
  concat([heading, crc.crc32(0, body).be_bytes(), body])
}

fn decode(contents: [u8]) -> Career? {
  claim never panics

  rest = try contents.strip_prefix(heading)
  checksum = try rest.be32(0)
  if checksum != crc.crc32(0, rest[4..]) { return none }
  career = try bytes.try_decode<Career>(rest[4..])
  if career.is_sound() { career } else { none }
}

// `seen` is what this run last read from the file or wrote to it.
pub type SaveFile { path: Path, seen: Snapshot }

pub fn SaveFile.open(path: Path) -> SaveFile {
  // A file that was named by mistake could be any size, so its start is read before the rest.
  if io.stat(path) is not none and io.open(path).read_exact(0, heading.size) != heading.bytes {
    fail NotASave {}
  }

  SaveFile { path, seen: file_changes.snapshot(path) }
}

// Returns none if there's no file yet.
pub fn SaveFile.load(self) -> Career? {
  contents = try @seen.bytes
  decode(contents) else fail NotASave {}
}

// Fails, and leaves the file alone, if another run has saved to it since this one did.
pub fn SaveFile.save(edit self, career: Career) {
  // Whatever goes wrong, a game that can be opened is never replaced by one that can't.
  require career.is_sound()

  contents = encode(career)
  if @seen.bytes == contents { return }
  @seen.replace_if_unchanged(@path, contents)
  @seen = Snapshot { bytes: contents }
}

test "a career reads back, unless it's damaged or cut short" {
  var career = Career(1)
  _ = career.play_week()
  contents = encode(career)
  expect decode(contents) == career
  for at in 0..contents.size by 29 {
    var damaged = copy contents
    damaged[at] ^= 1
    expect decode(damaged) is none and decode(contents[..at]) is none
  }
}
