// The worker's own files. Each ends with a checksum, since damage that still decoded could renew
// an allowance or cut the archive short.
import bytes { Bytes }
import crc
import error
import io

pub fn save<T: Bytes<bytes.Anywhere>>(path: Path, value: T) {
  claim if succeeds { io.save(durable: true) returned _ }

  var contents = bytes.encode(value)
  contents.put_le32(crc.crc32c(0, contents))
  io.save(path, contents)
}

// Returns none only if there's no such file.
pub fn load<T: Bytes<bytes.Anywhere> + Owned>(path: Path) -> T? {
  contents = io.read(path) catch io.Error { reason: :missing, .. } { return none }
  end = contents.size - 4
  if contents.le32(end) is some(checksum) and checksum == crc.crc32c(0, contents[..end]) {
    if bytes.try_decode<T>(contents[..end]) is some(value) { return value }
  }

  fail error.other("{path.display()} is damaged")
}
