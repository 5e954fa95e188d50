import ./breaks
import ./records { Degrees }

const stations = "station,latitude,longitude\nA,0,0\nB,0,0\nC;1,0,0\n"

// A break at station A, which both of the others support.
fn break_at(month: Str, size: Degrees) -> Break {
  testimony: breaks.Testimony = Map.of_pairs([(1, size - 0.1), (2, size + 0.1)])
  breaks.confirm(0, records.parse_month(month) else panic("that's a month"), testimony, 2)
    else panic("both agree")
}

fn adjusted(temperatures: Str, history: [Break]) -> Text {
  var text = ""
  write_adjusted(temperatures, Network(stations), [history, [], []], bytes => {
    text.add(bytes.utf8_lossy())
  })

  text
}

test "the past moves by the later breaks, and all else is copied" {
  recorded = """
    flag,month,station,temperature
    "x, y",1950-06,A,+7.125
    ,1950-01,A,-0.2
    ,1950-02,A,
    ,1950-03,A,NA
    q,1950-04,A,3
    ,1950-05,A,4.006
    ,1950-01,B,1.0

    """
  expected = recorded.replace("A,-0.2", "A,0.80").replace("A,3", "A,2.50").replace("4.006", "3.51")
  expect adjusted(recorded, [break_at("1950-04", 1.5), break_at("1950-06", -0.5)]) == expected
}

test "a file that's written in several pieces is whole" {
  var recorded = "station,month,temperature\n"
  for month in 0..6000 { recorded.add("A,{records.month_text(month)},1.5\n") }
  expect adjusted(recorded, []) == recorded
}

test "the log has each break with its size and its supporters" {
  expect break_log(Network(stations), [[break_at("1950-04", -1.5)], [], []]) == """
    station,month,size,support,neighbors,steps,known_change
    A,1950-04,-1.50,2,"B;""C;1\"\"\",-1.60;-1.40,

    """
}

// A break at station A in winter and in summer.
fn seasonal_break_at(month: Str) -> Break {
  testimonies: List<breaks.Testimony> = [
    Map.of_pairs([(1, -1.4), (2, -1.6)]),
    Map(),
    Map.of_pairs([(1, 1.0), (2, 1.2)]),
    Map(),
  ]
  breaks.confirm_by_season(
    0,
    records.parse_month(month) else panic("that's a month"),
    testimonies,
    2,
  ) else panic("both agree")
}

test "a reading moves by each later break's one size, or by its size for that season" {
  recorded =
    "station,month,temperature\nA,1948-07,0\nA,1948-10,0\nA,1949-10,0\nA,1949-12,0\nA,1950-07,0\n"
  written = adjusted(recorded, [break_at("1949-01", 0.5), seasonal_break_at("1950-06")])
  expect written.lines()[1..].map(line => line[10..]) == ["1.60", "0.50", "0", "-1.50", "0"]
}

test "by season, the log has a line for each size" {
  history = [break_at("1949-01", 0.5), seasonal_break_at("1950-06")]
  log = break_log(Network(stations.replace("C;1", "C")), [history, [], []], by_season: true)
  expect log == """
    station,month,season,size,support,neighbors,steps,known_change
    A,1949-01,all,0.50,2,B;C,0.40;0.60,
    A,1950-06,DJF,-1.50,2,B;C,-1.40;-1.60,
    A,1950-06,JJA,1.10,2,B;C,1.00;1.20,

    """
}
