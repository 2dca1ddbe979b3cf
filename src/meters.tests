import ./samples { minute, washer }

// Each body is the reply for one day, newest first.
fn fetch_from(bodies: [Str]) -> Fetched {
  var http = web.FakeHttp { replies: bodies.map(body => web.reply(200, body)) }
  api = web.Client { site: web.site("https://meters.example") }
  with Http = edit http { fetch(api, washer(), minute(60)) }
}

test "watts are rounded up, and null or misdated readings are left out" {
  today = `
    {"readings": [
      {"at": "2027-03-01T00:58:00Z", "watts": 10.1},
      {"at": "2027-03-01T00:59:00Z", "watts": null},
      {"at": "2027-03-01T01:00:00Z", "watts": 3},
      {"at": "2027-03-01T01:01:00Z", "watts": 3},
      {"at": "1970-01-01T00:00:00Z", "watts": 2000}
    ]}
    `
  fetched = fetch_from([today] + List.filled(6, `{"readings": []}`))
  expect fetched.problem is none
  expect fetched.log.readings
    == [Reading { at: minute(58), watts: 11 }, Reading { at: minute(60), watts: 3 }]
}

test "if a day can't be read, the days since then are kept" {
  today = `{"readings": [{"at": "2027-03-01T01:00:00Z", "watts": 3}]}`
  yesterday = each(
    "<html>",
    `{"readings": [{"at": "2027-02-28T00:00:00Z", "watts": "3"}]}`,
    `{"readings": [{"at": "2027-02-28T00:00:00Z", "watts": "NaN"}]}`,
    `{"readings": [{"at": "2027-02-28T00:00:00Z", "watts": "Infinity"}]}`,
    `{"readings": [{"at": "2027-02-28T00:00:00Z", "watts": true}]}`,
    `{"readings": [{"at": "yesterday", "watts": -2000}]}`,
  )
  fetched = fetch_from([today, yesterday] + List.filled(5, `{"readings": []}`))
  expect fetched.problem is not none and fetched.log.readings.size == 1
}

fn reply_with(times: [Moment]) -> Text {
  listed = times.map(at => "\{\"at\": \"{at}\", \"watts\": 3\}")
  "\{\"readings\": [{listed.join(",")}]\}"
}

test "the days join up, and reach back exactly a week" {
  week = List.filled_by(7 * 24 + 1, hour => minute(60) - 24h * 7 + 1h * hour)
  everything = reply_with([week[0] - 1s] + week)
  expect fetch_from(List.filled(7, everything[..])).log.readings.map(reading => reading.at) == week
}

test "the days before one that can't be read are left out" {
  (today, earlier) = (reply_with([minute(60)]), reply_with([minute(60) - 50h]))
  expect fetch_from([today, "<html>", earlier]).log.readings.size == 1
}

// A meter's watts, as a number of tenths from one of the limits, or as a power of ten.
type Sent = near(Limit, Tenths) | huge(is_negative: Bool, Exponent) | null
type Tenths = Int where -12 <= it <= 12
type Exponent = Int where 6 <= it <= 1000
type Sents = List<Sent> where it.size <= 12

table Limit | tenths: Int {
  least     | -50
  zero      | 0
  most      | 1_000_000
}

fn Sent.written(self) -> Text {
  match self {
    :near(limit, tenths) => (F64(limit.tenths + tenths) / 10.0).to_fixed(1)
    :huge(is_negative, exponent) => if is_negative { "-1e{exponent}" } else { "1e{exponent}" }
    :null => "null"
  }
}

fn Sent.counts_as(self) -> Watts? {
  :near(limit, offset) = self else return none
  match limit.tenths + offset {
    -50..=0 => 0
    1..=1_000_000 => Watts((limit.tenths + offset).ceil_div(10))
    else => none
  }
}

test "whatever numbers a meter sends, each is a reading or a failed one, and affects no other" (
  sent: Sents,
) {
  var days = List<Text>(), expected = List<Reading>()
  for day in 0..7 {
    var listed = List<Text>()
    for i, watts in sent {
      at = minute(59 - i) - 24h * day
      listed.push("\{\"at\": \"{at}\", \"watts\": {watts.written()}\}")
      if watts.counts_as() is some(counted) { expected.push(Reading { at, watts: counted }) }
    }

    days.push("\{\"readings\": [{listed.join(",")}]\}")
  }

  fetched = fetch_from(days.map(body => body[..]))
  expect fetched.problem is none
  expect fetched.log.readings == expected.reversed()
}
