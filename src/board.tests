import ./samples { minute, minutes, washer }

const sample = `
  {
    "grace_minutes": 15,
    "machines": [{"id": "w1", "name": "Washer 1", "kind": "washer", "standby_watts": 10,
      "allowed_pause_minutes": 10, "longest_program_minutes": 120}],
    "periods": [
      {"start": "2027-03-01T07:00:00+01:00", "end": "2027-03-01T09:00:00Z", "booked_by": "1101",
        "booked_at": "2027-03-01T07:55:00+01:00"},
      {"start": "2027-03-01T09:00:00Z", "end": "2027-03-01T12:00:00Z", "booked_by": null}
    ]
  }
  `

fn fetch_from(body: Str) -> Board {
  var http = web.FakeHttp { replies: [web.reply(200, body)] }
  with Http = edit http {
    fetch(web.Client { site: web.site("https://board.example") })
  }
}

test "it reads the board" {
  periods: List<Period> = [
    Period { span: minutes(360, 540), booked_by: "1101", booked_at: minute(415) },
    Period { span: minutes(540, 720), booked_by: none },
  ]
  expect fetch_from(sample) == Board { grace: 15m, machines: [washer()], periods }
}

test "a machine's standby level and lengths are its own" {
  changed = sample.replace(`watts": 10`, `watts": 4`).replace(`minutes": 10`, `minutes": 25`)
  expect fetch_from(changed).machines
    == [Machine { ..washer(), standby_watts: 4, allowed_pause: 25m }]
}

test "a board that can't be trusted is refused whole" {
  (right, wrong) = each(
    (`"booked_by": "1101"`, `"holder": "1101"`),
    ("T12:00", "T09:00"),
    ("T07:55:00+01:00", "T07:55:00"),
    (`"2027-03-01T07:55:00+01:00"`, "1803884100"),
    (`"booked_by": null`, `"booked_by": null, "booked_at": ""`),
    (`"grace_minutes": 15`, `"grace_minutes": 0`),
    (`"allowed_pause_minutes": 10`, `"allowed_pause_minutes": 0`),
    (`"longest_program_minutes": 120`, `"longest_program_minutes": 0`),
    (`"washer"`, `"mangle"`),
  )
  expect fetch_from(sample.replace(right, wrong)) fails _
}
