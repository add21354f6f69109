// Filing, revising and fetching a vessel.
import tasks
import server/scenarios { anonymous, power_loss, set_disk_fault, start }
import ../bodies { bay, feeder, feeder_bays, gannet }
import ../main { with_server }
import ./planner { expect_refusal, file, on_file }

with scenarios

fn numbered_bays(count: Size) -> List<Text> { List.filled_by(count, at => bay("{at + 1}")) }

test "a vessel is filed as revision 1, with its bays in rising order" {
  with_server(() => {
    expect on_file("skua").status() == 404
    reply = file("skua", feeder())
    bays = [
      bay("2", "7.500", "150.000", "250.000"),
      bay("6", "5.000", "160.000", "250.000"),
      bay("10", "7.500", "165.217", "202.975"),
      bay("14", "7.500", "165.217", "202.974"),
    ]

    expect reply.status() == 200
    expect reply.body
      == `{"name":"skua","revision":1,"roll_degrees":28.000,"roll_radius_m":9.750,`
        + "\"breadth_m\":25.000,\"bays\":[{bays.join(",")}]}"
    expect on_file("skua").body == reply.body
  })
}

test "a filing that equals what's on file changes nothing, whatever it says it replaces" {
  with_server(() => {
    first = file("skua", feeder())
    for replaces in ["0", "1", "9223372036854775807"] {
      expect file("skua", feeder(replaces)).body == first.body
      expect file("skua", feeder(replaces, "2.8e1", bays: feeder_bays.reversed())).body
        == first.body
    }

    expect on_file("skua").body == first.body
  })
}

test "a negative `replaces` is refused, even if the figures are those on file" {
  with_server(() => {
    first = file("gannet", gannet())
    expect_refusal(file("gannet", feeder("-1", bays: [bay("1")])), "replaces")
    again = file("gannet", feeder("7", bays: [bay("1")]))
    expect again.status() == 200 and again.int_at("revision") == 1 and again.body == first.body
  })
}

test "a change replaces the whole vessel, and has to name the present revision" {
  with_server(() => {
    expect file("petrel", feeder("1")).status() == 409 and on_file("petrel").status() == 404
    _ = file("skua", feeder())
    second = file("skua", feeder("1", bays: [bay("30")]))
    expect second.int_at("revision") == 2 and second.int_at("bays.size") == 1

    for replaces in ["0", "1", "3", "9223372036854775807"] {
      expect file("skua", feeder(replaces)).status() == 409
    }

    expect on_file("skua").body == second.body
    expect file("skua", feeder("2")).int_at("revision") == 3
  })
}

test "a vessel's figure that's out of range, too fine or missing is refused by name" {
  with_server(() => {
    bad_decks = ["-0.001", "50.001", "7.5001"]
    bad_limits = ["0.999", "5000.001", "150.0001"]
    bad_filings = [
      ("replaces", ["-1", "0.5", "null"].map(it => feeder(replaces: it))),
      ("roll_degrees", ["4.999", "45.001", "28.0001"].map(it => feeder(roll: it))),
      ("roll_radius_m", ["3.999", "40.001", "9.7501"].map(it => feeder(radius: it))),
      ("breadth_m", ["4.999", "100.001", "25.0001"].map(it => feeder(breadth: it))),
      ("bays", [0, 101].map(it => feeder(bays: numbered_bays(it)))),
      ("bays", [bay("2"), bay("2", deck: "9")].map(it => feeder(bays: feeder_bays + [it]))),
      ("bays[0].bay", ["0", "1000", "2.5"].map(it => feeder(bays: [bay(it)]))),
      ("bays[0].deck_height_m", bad_decks.map(it => feeder(bays: [bay(deck: it)]))),
      ("bays[0].racking_limit_kn", bad_limits.map(it => feeder(bays: [bay(racking: it)]))),
      ("bays[0].corner_pull_limit_kn", bad_limits.map(it => feeder(bays: [bay(pull: it)]))),
    ]

    for (field, bodies) in bad_filings {
      for body in bodies { expect_refusal(file("skua", body), field) }
    }

    expect_refusal(file("skua", feeder().replace(`"replaces":0,`, "")), "replaces")
    expect_refusal(file("skua", feeder().replace(`"bay":2,`, "")), "bays[1].bay")
    expect_refusal(file("skua", feeder(more: [("revision", "1")])), "revision")
    expect on_file("skua").status() == 404
  })
}

test "a fault in a bay is named by its place in the list that was sent, and changes nothing" {
  with_server(() => {
    first = file("gannet", gannet())
    change = feeder("1", bays: [bay("9"), bay("1", deck: `"5.1e1"`)])
    expect_refusal(file("gannet", change), "bays[1].deck_height_m")
    expect on_file("gannet").body == first.body
  })
}

test "a vessel may have every figure at either end of its range" {
  with_server(() => {
    least = feeder("0", "5", "4", "5", [bay("1", "0", "1", "1")])
    most = feeder("0", "45", "40", "100", numbered_bays(99) + [bay("999", "50", "5000", "5000")])
    expect file("a", least).json_at("bays.0") == bay("1", "0.000", "1.000", "1.000")
    expect file("z-09".repeat(10), most).json_at("bays.99")
      == bay("999", "50.000", "5000.000", "5000.000")
  })
}

test "a name has only lower-case letters, digits and hyphens, and at most 40" {
  with_server(() => {
    for name in ["Skua", "sk_ua", "sk%20ua", "sk%2Fua", "sk%C3%BAa", "skua.", "a".repeat(41)] {
      reply = file(name, feeder())
      expect_refusal(reply, "name")
      expect reply.text_at("message")
        == "name: must be 1 to 40 lower-case letters, digits and hyphens"
      expect on_file(name).status() == 404
    }
  })
}

test "a vessel can't be deleted" {
  with_server(() => {
    first = file("gannet", gannet())
    expect anonymous().delete("/vessels/gannet").status() == 405
    expect on_file("gannet").body == first.body
  })
}

test "of two differing changes to one revision, just one wins" {
  with_server(() => {
    replaces = each(0, 1)
    if replaces == 1 { _ = file("skua", feeder()) }
    replies = simulate(only: [], () => {
      tasks.map_index(2, i => file("skua", feeder("{replaces}", roll: "{20 + i}")))
    })

    expect replies.map(reply => reply.status()).sorted() == [200, 409]
    expect replies.any(reply => reply.body == on_file("skua").body)
    expect on_file("skua").int_at("revision") == replaces + 1
  })
}

test "whatever fails, a revision that was acknowledged is kept, and a retry is safe" {
  with_server(() => {
    _ = file("skua", feeder())
    change = feeder("1", roll: "20")
    replies = simulate(() => tasks.map_index(2, _ => file("skua", change)))
    power_loss()
    start([])

    for reply in replies {
      if reply.end is :status(200) { expect on_file("skua").body == reply.body }
    }

    expect file("skua", change).int_at("revision") == 2
  })
}

test "while the disk is full, a vessel can be read or sent again, but not changed" {
  with_server(() => {
    first = file("skua", feeder())
    set_disk_fault(:full)
    expect file("skua", feeder("1", roll: "20")).status() == 507
    expect file("skua", feeder()).body == first.body
    expect on_file("skua").body == first.body
  })
}
