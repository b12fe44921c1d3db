// Uploading an exhibit, replacing it and withdrawing it.
import tasks
import server/scenarios { anonymous, kill, start }
import /src/main { with_server }
import ./helpers/running { sign_up }
import ./helpers/town_rules { put_rules, short_rules }
import ./helpers/towns { set_up_town }

// Exhibits

test "an applicant uploads an exhibit, and anyone can download it" with scenarios {
  with_server(() => {
    town = set_up_town()
    expect town.add_exhibit("plan", "abc").int_at("exhibit") == 1
    expect town.add_exhibit("study", "traffic").int_at("exhibit") == 2

    kill()
    start([])
    listed = town.read("/exhibits")
    expect (listed.text_at("exhibits.1.title"), listed.text_at("exhibits.1.kind"))
      == ("The study", "study")
    expect listed.text_at("exhibits.0.versions.0.sha256").starts_with("ba7816bf")
    expect anonymous().get(listed.text_at("exhibits.1.versions.0.url")).body == "traffic"
    expect town.read("/exhibits/3").status() == 404
    expect town.read("/exhibits/1/versions/2/file").status() == 404
  })
}

test "an upload is refused if it's someone else's, empty, or of an unknown kind" with scenarios {
  with_server(() => {
    town = set_up_town()
    expect town.sent_by(sign_up("bo")).add_exhibit("plan", "a").status() == 403
    expect town.sent_by(town.clerk).add_exhibit("plan", "a").status() == 403
    expect town.sent_by(anonymous()).add_exhibit("plan", "a").status() == 401
    expect town.add_exhibit("plan", "").status() == 400
    expect town.add_exhibit("poem", "a").status() == 400
    expect town.read("/exhibits").int_at("exhibits.size") == 0
  })
}

test "a kind of exhibit that's in use can't leave the town's rules" with scenarios {
  with_server(() => {
    town = set_up_town()
    _ = town.add_exhibit("plan", "a")
    expect put_rules(town.clerk, short_rules.without("plan")).status() == 409
    expect put_rules(town.clerk, short_rules.without("study")).status() == 200
  })
}

// Replacements

test "a replaced version stays listed, and so does a corrected ruling" with scenarios {
  with_server(() => {
    town = set_up_town()
    _ = town.add_exhibit("plan", "first")
    expect town.replace(1, "second").text_at("versions.1.change") == "unclassified"
    expect town.classify(1, 2, "minor").text_at("versions.1.change") == "minor"
    expect town.classify(1, 2, "substantial").text_at("versions.1.change") == "substantial"

    listed = town.read("/exhibits/1")
    expect listed.text_at("versions.0.change") == "original"
    expect listed.text_at("versions.1.rulings.0.change") == "minor"
    expect town.read("/exhibits/1/versions/1/file").body == "first"
    expect town.read("/exhibits/1/versions/2/file").body == "second"
  })
}

test "only the applicant replaces, and only a clerk classifies a replacement" with scenarios {
  with_server(() => {
    town = set_up_town()
    _ = town.add_exhibit("plan", "first")
    expect town.sent_by(sign_up("bo")).replace(1, "second").status() == 403
    expect town.replace(2, "second").status() == 404
    expect town.replace(1, "first").text_at("error") == "unchanged"
    expect town.replace(1, "second").status() == 201
    expect town.sent_by(town.applicant).classify(1, 2, "minor").status() == 403
    expect town.classify(1, 1, "minor").text_at("error") == "not_a_replacement"
    expect town.classify(1, 3, "minor").status() == 404
  })
}

test "replacements that arrive together each get a version" with scenarios {
  with_server(() => {
    town = set_up_town()
    _ = town.add_exhibit("plan", "first")
    replies = simulate(only: [], () => tasks.map_index(3, i => town.replace(1, "draft {i}")))
    for i, reply in replies {
      version = reply.int_at("versions.size")
      expect town.read("/exhibits/1/versions/{version}/file").body == "draft {i}"
    }
  })
}

// Withdrawals

test "a withdrawn version stays in the record, and an upload puts the exhibit back" with scenarios {
  with_server(() => {
    town = set_up_town()
    _ = town.add_exhibit("plan", "first")
    expect town.sent_by(town.applicant).withdraw(1, 1, "dropped").status() == 403
    expect town.withdraw(1, 1, "awaiting_replacement").text_at("standing") == "awaiting_replacement"
    expect town.withdraw(1, 1, "dropped").text_at("standing") == "dropped"
    expect town.read("/exhibits/1/versions/1/file").body == "first"

    restored = town.replace(1, "first")
    expect restored.text_at("standing") == "displayed"
    expect restored.int_at("versions.0.withdrawals.size") == 2
    expect town.withdraw(1, 3, "dropped").status() == 404
  })
}

test "a withdrawal that races with a replacement never takes the replacement down" with scenarios {
  with_server(() => {
    town = set_up_town()
    _ = town.add_exhibit("plan", "first")
    replies = simulate(only: [], () => tasks.map_index(2, i => {
      if i == 0 { town.withdraw(1, 1, "dropped") } else { town.replace(1, "second") }
    }))

    listed = town.read("/exhibits/1")
    expect listed.text_at("standing") == "displayed"
    was_withdrawn = listed.int_at("versions.0.withdrawals.size") == 1
    expect replies[0].status() == if was_withdrawn { 201 } else { 409 }
    expect town.withdraw(1, 1, "dropped").text_at("error") == "replaced"
  })
}
