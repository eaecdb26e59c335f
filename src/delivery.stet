// The file that every handheld needs, cut into blocks.
import io
import sha256
import tasks

pub const block_size = 1024

// A report has a bit for each block, and has to fit in one packet.
pub const max_blocks = 8192
pub const max_file_size = max_blocks * block_size

pub type BlockCount = Int where 1 <= it <= max_blocks

pub type Delivery {
  pub readonly bytes: List<u8>,
  pub readonly digest: [u8; 32],

  // The regular file that it was read from. Anything else, such as a pipe, can't be read again.
  source: Path?,
} where 1 <= bytes.size <= max_file_size

pub data BadSize {}

BadSize is Shown {
  fn text(self) -> LogLine { "it has to have from 1 to {max_file_size} bytes" }
}

pub fn Delivery.new(take bytes: List<u8>, take source: Path? = none) -> Delivery {
  if not 1 <= bytes.size <= max_file_size { fail BadSize {} }
  digest = sha256.sha256(bytes)
  Delivery { bytes, digest, source }
}

pub fn load(path: Path) -> Delivery {
  is_regular = io.stat(path) is some(stat) and stat.kind is :file
  bytes = io.read(path, max_file_size) catch io.Error { reason: :too_large, .. } { fail BadSize {} }
  Delivery(bytes, if is_regular { path } else { none })
}

// Whether the regular file that it came from now has other bytes, isn't one, or can't be read.
pub fn Delivery.has_changed(self) -> Bool {
  path = @source else return false
  {
    // Opening a pipe doesn't wait for its writer, but reading it would.
    file = io.open(path)
    file.stat().kind is not :file or file.read_all(@bytes.size) != @bytes
  } catch _ {
    // A stop cuts the reading short, which says nothing of the file.
    not tasks.is_canceled()
  }
}

pub fn Delivery.block_count(self) -> BlockCount {
  claim (result - 1) * 1024 < @bytes.size <= result * 1024

  @bytes.size.ceil_div(block_size)
}

// One byte of a block. The file is followed by zeros, which fill out its last block.
spec fn Delivery.byte_of(self, block: Int, at: Int) -> u8 {
  @bytes.get(block * block_size + at) else 0
}

// The exclusive-or of the blocks' bytes at one position.
pub spec fn Delivery.mixed(self, blocks: [Size], at: Int) -> u8 {
  last = blocks.last() else return 0
  @mixed(blocks[..blocks.size - 1], at) ^ @byte_of(last, at)
}

// Returns the exclusive-or of the blocks.
pub fn Delivery.combine(self, blocks: [Size]) -> [u8; block_size] {
  require every block in blocks { block < @block_count() }
  claim every at in 0..block_size { result[at] == @mixed(blocks, at) }

  var payload = [u8(0); block_size]
  for done, block in blocks {
    invariant every at in 0..block_size { payload[at] == @mixed(blocks[..done], at) }

    start = block * block_size
    for at in 0..min(block_size, @bytes.size - start) { payload[at] ^= @bytes[start + at] }
  }

  payload
}

// A handheld that holds every block of a repair but one gets exactly that one, by taking the
// exclusive-or of the payload and the others.
pub proof fn recovery_is_exact(file: Delivery, before: [Size], lost: Size, after: [Size], at: Int) {
  claim (file.mixed(before + [lost] + after, at) ^ file.mixed(before + after, at))
    == file.byte_of(lost, at)

  if not after.is_empty() {
    recovery_is_exact(file, before, lost, after[..after.size - 1], at)
  }
}
