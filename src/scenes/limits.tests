// The limits on a proposal's exhibits, versions and bytes.
import tasks
import server/scenarios { kill, start }
import /src/main { with_server, with_ten_bytes_a_proposal }
import ./helpers/towns { set_up_town }

test "a proposal has at most 200 exhibits, and an exhibit 100 versions" with scenarios {
  set_time_limit(5m)
  with_server(() => {
    town = set_up_town()
    for _ in 0..200 { expect town.add_exhibit("plan", "a").status() == 201 }
    expect town.add_exhibit("plan", "a").text_at("error") == "too_many"
    for draft in 1..100 { expect town.replace(1, "draft {draft}").status() == 201 }
    expect town.replace(1, "last").text_at("error") == "too_many"
  })
}

test "a proposal's limit counts every version, and nothing of another proposal's" with scenarios {
  with_ten_bytes_a_proposal(() => {
    town = set_up_town()
    other = town.with_another_proposal()
    expect town.add_exhibit("plan", "1234").status() == 201
    expect town.replace(1, "567").status() == 201
    expect town.withdraw(1, 2, "dropped").status() == 201

    // A refused upload uses none of it, and a restart forgets none.
    expect town.replace(1, "four").text_at("error") == "over_quota"
    kill()
    start([])
    expect town.add_exhibit("study", "four").text_at("error") == "over_quota"
    expect town.add_exhibit("study", "890").status() == 201
    expect town.replace(2, "x").text_at("error") == "over_quota"
    expect town.files_on("2027-03-01") == ["890"]

    expect other.add_exhibit("plan", "12345").status() == 201
    expect other.replace(1, "67890").status() == 201
    expect other.replace(1, "x").text_at("error") == "over_quota"
  })
}

test "of the uploads that race for a proposal's last bytes, just one gets them" with scenarios {
  with_ten_bytes_a_proposal(() => {
    town = set_up_town()
    _ = town.add_exhibit("plan", "12345678")
    replies = simulate(only: [], () => tasks.map_index(3, i => {
      if i == 0 { town.add_exhibit("study", "s{i}") } else { town.replace(1, "p{i}") }
    }))

    expect replies.map(reply => reply.status()).sorted() == [201, 403, 403]
  })
}
