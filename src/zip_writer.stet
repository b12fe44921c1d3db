// Writes a ZIP archive in one pass, without compression, as PKWARE's APPNOTE describes. It has no
// ZIP64 records, so it panics past 4 GiB or 65,535 files.
//
// For each file, send what `begin_file` returns, then the contents, and then what `end_file`
// returns. Pass the contents to `add` as well. Lastly, send what `finish` returns.
import crc
import zone { LocalTime }

const format_version: u16 = 20

// The name is UTF-8, and the checksum and sizes come after the contents.
const flags: u16 = 0x0808

type Entry { name: Text, modified: u32, offset: u32, checksum: u32 = 0, size: u32 = 0 }

pub type Writer { entries: List<Entry> = [], written: u32 = 0 }

pub fn Writer.new() -> Writer { Writer {} }

// Returns MS-DOS's date and time, or 0 for a year that it can't express.
fn dos_time(local: LocalTime) -> u32 {
  LocalTime { date, time } = local
  if not (1980 <= date.year <= 2107) { return 0 }
  day = ((date.year - 1980) << 9) | (date.month << 5) | date.day
  u32((day << 16) | (time.hour << 11) | (time.minute << 5) | (time.second / 2))
}

// Adds the fields that a file's own header shares with its line in the directory.
fn Entry.describe(self, edit out: List<u8>) {
  out.put_le16(format_version)
  out.put_le16(flags)
  out.put_le16(0)  // no compression
  out.put_le32(@modified)
  @add_totals(edit out)
  out.put_le16(u16(@name.size))
  out.put_le16(0)  // no extra fields
}

fn Entry.add_totals(self, edit out: List<u8>) {
  out.put_le32(@checksum)
  out.put_le32(@size)  // as stored
  out.put_le32(@size)  // as unpacked
}

pub fn Writer.begin_file(edit self, name: Str, modified: LocalTime) -> List<u8> {
  entry = Entry { name, modified: dos_time(modified), offset: @written }
  var out = List<u8>()
  out.put_le32(0x0403_4b50)
  entry.describe(edit out)
  out.extend(name)
  @entries.push(entry)
  @written += u32(out.size)
  out
}

pub fn Writer.add(edit self, contents: [u8]) {
  edit entry = @entries[@entries.size - 1]
  entry.checksum = crc.crc32(entry.checksum, contents)
  entry.size += u32(contents.size)
  @written += u32(contents.size)
}

pub fn Writer.end_file(edit self) -> List<u8> {
  var out = List<u8>()
  out.put_le32(0x0807_4b50)
  @entries[@entries.size - 1].add_totals(edit out)
  @written += u32(out.size)
  out
}

// Returns the directory, which ends the archive.
pub fn Writer.finish(self) -> List<u8> {
  var out = List<u8>()
  for entry in @entries {
    out.put_le32(0x0201_4b50)
    out.put_le16(0x0300 | format_version)  // made on Unix
    entry.describe(edit out)
    out.grow_by(6, 0)          // no comment, the first disk, and not marked as text
    out.put_le32(0x81a4_0000)  // an ordinary file, with mode 644
    out.put_le32(entry.offset)
    out.extend(entry.name)
  }

  directory_size = u32(out.size)
  out.put_le32(0x0605_4b50)
  out.put_le32(0)                   // the first disk
  out.put_le16(u16(@entries.size))  // on this disk
  out.put_le16(u16(@entries.size))  // in all
  out.put_le32(directory_size)
  out.put_le32(@written)
  out.put_le16(0)  // no comment
  out
}
