// Crashes, a slow upload and damaged files.
import tasks
import server/scenarios { Reply, anonymous, wait }
import /src/main { with_server }
import ./helpers/replies { status_and_body }
import ./helpers/towns { Town, set_up_town }

fn Town.send_draft(self, draft: Int) -> Reply {
  @with_key("key-{draft}").replace(1, "draft {draft}")
}

// This runs many times, with a crash, a power loss, a full disk or a failed sync at each write.
test "whatever fails, an acknowledged version is kept and a retry doesn't add another"
    with scenarios {
  set_time_limit(5m)
  with_server(() => {
    town = set_up_town()
    _ = town.add_exhibit("plan", "first")
    replies = simulate(() => tasks.map_index(2, draft => town.send_draft(draft)))

    versions = town.read("/exhibits/1").int_at("versions.size")
    saved = List.filled_by(versions, at => town.read("/exhibits/1/versions/{at + 1}/file").body)
    expect saved[0] == "first" and saved[1..].all(body => body == "draft 0" or body == "draft 1")
    for draft, reply in replies {
      if reply.end is :status(201) { expect saved.has("draft {draft}") }
    }

    for draft in 0..2 { expect town.send_draft(draft).status() == 201 }
    expect town.read("/exhibits/1").int_at("versions.size") == 3
  })
}

test "an upload that's still arriving at midnight doesn't earn the new day" with scenarios {
  with_server(() => {
    town = set_up_town()
    wait(19h + 59m)
    slow = town.sent_by(town.applicant.with_slow_body(2m).with_timeout(5m))
    expect slow.add_exhibit("plan", "a".repeat(100)).status() == 201
    expect town.earliest_hearing() == "2027-03-08"
  })
}

// A place in a file, which is counted round again if it's past the end.
type Offset = Int where 0 <= it < 1 << 20

type Bit = Int where 0 <= it <= 7

type Damage = flip(Offset, Bit) | flip_from_end(Offset, Bit) | cut(Offset) | add(u8) | repeat_start

fn damaged(whole: [u8], damage: Damage) -> List<u8> {
  var bytes = copy whole
  match damage {
    :flip(at, bit) => bytes[at % whole.size] ^= u8(1 << bit)
    :flip_from_end(back, bit) => bytes[whole.size - 1 - back % whole.size] ^= u8(1 << bit)
    :cut(at) => bytes.truncate(at % whole.size)
    :add(byte) => bytes.push(byte)
    :repeat_start => for at in 0..65_536 { bytes[65_536 + at] = whole[at] }
  }

  bytes
}

test "however a stored file is damaged, it never downloads as if it were whole" (damage: Damage)
    with scenarios {
  set_time_limit(5m)
  with_server(() => {
    town = set_up_town()
    contents = List.filled_by(25_000, line => "{line.zero_pad(5)}\n").join("")
    url = town.add_exhibit("plan", contents).text_at("versions.0.url")
    tag = anonymous().get(url).header("etag")
    stored = scenarios.main_host().edit_disk(disk => {
      disk.files.keys().first_where(path => path.contains("blobs/") and not path.contains("/-"))
        else panic("the upload is stored")
    })

    whole = scenarios.read_file_bytes(stored) else panic("it was just listed")
    scenarios.write_file(stored, damaged(whole, damage))
    resuming = anonymous().with_header("if-range", tag).with_header("range", "bytes=0-")
    for client in [anonymous(), resuming] {
      expect client.get(url).end is :status(503) | :truncated
    }

    scenarios.write_file(stored, whole)
    expect status_and_body(anonymous().get(url)) == (200, contents)
  })
}
