import codec

// Python's zipfile wrote this.
const two_files =
  "504b0304140008080000a320615e00000000000000000000000002000000c3a9616263504b0708c24124350300"
    + "000003000000504b0304140008080000a320615e00000000000000000000000002000000c3bc64504b0708cc4a"
    + "dd980100000001000000504b01021403140008080000a320615ec2412435030000000300000002000000000000"
    + "0000000000a48100000000c3a9504b01021403140008080000a320615ecc4add98010000000100000002000000"
    + "0000000000000000a48133000000c3bc504b0506000000000200020060000000640000000000"

test "an archive is the same, byte for byte, as another writer's" {
  modified = LocalTime.read("2027-03-01T04:05:06") else panic("that's a time")
  var writer = Writer.new(), out = List<u8>()
  files: List<(Text, List<Text>)> = [("é", ["a", "bc"]), ("ü", ["d"])]
  for (name, chunks) in files {
    out.append(writer.begin_file(name, modified))
    for chunk in chunks {
      writer.add(chunk)
      out.extend(chunk)
    }

    out.append(writer.end_file())
  }

  expect codec.hex(out + writer.finish()) == two_files
}

expect codec.hex(Writer.new().finish()) == "504b0506" + "00".repeat(18)
