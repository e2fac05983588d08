// Saves as the game writes them. The tests of forged and older ones are in save_file/.
import system { FakeDisk }

// A file that holds these bytes as its career.
pub fn with_checksum(body: [u8]) -> List<u8> {
  concat([heading, crc.crc32(0, body).be_bytes(), body])
}

pub fn decode_body(body: [u8]) -> Career? { decode(with_checksum(body)) }

// What the next sitting would get, if this career were saved.
pub fn reopened(career: Career) -> Career? { decode(encode(career)) }

test "a career is read back exactly, after every week and every summer" {
  set_time_limit(120s)
  var career = Career(each(2, 3))
  while not career.is_over() {
    if career.world.season.is_over() {
      _ = career.start_next_season()
    } else {
      _ = career.play_week()
    }

    expect reopened(career) == career
  }
}

test "another kind of file is refused without being read whole"
    with Fs, Disk, FileInfo, FileControl = FakeDisk.new() {
  Fs.files["film"] = List.filled(100_000, u8(0))
  expect SaveFile.open("film") fails NotASave {}
  expect Fs.read never called
}
