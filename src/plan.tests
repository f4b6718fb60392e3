const sample = """
  kind,time_ms,marker,hand,word
  block,,,left,
  trial,1000,11,,"RED, loud"
  ,,,,
  trial,2016.667,12,left,
  block,,,right,none
  trial,4000,11,both,
  """

fn trial_in(cue: Cue) -> Trial {
  some(:trial(trial)) = message.decode(cue.details) else panic("that isn't a trial")
  trial
}

test "each trial becomes a cue, and a block's first has its header" {
  plan = read(sample)
  expect plan.lines == [3, 5, 7]
  expect plan.cues.map(cue => Int(cue.time)) == [1_000_000, 2_016_667, 4_000_000]
  expect plan.cues.map(cue => cue.header.is_empty()) == [false, true, false]

  id = trial_in(plan.cues[0]).plan
  expect plan.cues.map(cue => trial_in(cue)) == [
    Trial { plan: id, block: 1, number: 1, marker: 11, values: ["", "RED, loud"] },
    Trial { plan: id, block: 1, number: 2, marker: 12, values: [] },
    Trial { plan: id, block: 2, number: 3, marker: 11, values: ["both"] },
  ]

  details: List<Detail> = [
    Detail { name: "hand", value: "right" },
    Detail { name: "word", value: "none" },
  ]
  header = Header { plan: id, block: 2, trials_in_plan: 3, details }
  expect message.decode(plan.cues[2].header) == :header(header)
}

test "another plan has another id" {
  expect trial_in(read(sample).cues[0]).plan
    != trial_in(read(sample.replace("none", "nine")).cues[0]).plan
}

test "a cell with only a space is empty, and so inherits" {
  plan = read("kind, time_ms, marker, hand, word\nblock, , , left, \ntrial, 900, 1, , red")
  expect trial_in(plan.cues[0]).values == ["", "red"]
}

test "a cell that only looks empty inherits" {
  space = each("\u{a0}", "\u{3000}", "\u{b}", "\u{200b}", " \u{feff} ")
  plan = read("kind,time_ms,marker,hand,word\nblock,,,left,\ntrial,900,1,{space},red")
  expect trial_in(plan.cues[0]).values == ["", "red"]
}

// The ranges of Unicode's Default_Ignorable_Code_Point.
const ignorable_ranges: List<(u32, u32)> = [
  (0xad, 0xad),
  (0x34f, 0x34f),
  (0x61c, 0x61c),
  (0x115f, 0x1160),
  (0x17b4, 0x17b5),
  (0x180b, 0x180f),
  (0x200b, 0x200f),
  (0x202a, 0x202e),
  (0x2060, 0x206f),
  (0x3164, 0x3164),
  (0xfe00, 0xfe0f),
  (0xfeff, 0xfeff),
  (0xffa0, 0xffa0),
  (0xfff0, 0xfff8),
  (0x1bca0, 0x1bca3),
  (0x1d173, 0x1d17a),
  (0xe0000, 0xe0fff),
]

test "each ignorable character leaves a cell or a row empty, and stays on a word" {
  (first, last) = each(ignorable_ranges)
  for code in first..=last {
    mark = Char.of(code) else panic("these are all characters")
    empty = "{mark} {mark}"
    plan = read("""
      kind,time_ms,marker,quiet_ms,hand,word
      block,{empty},{empty},7,left,
      {empty},,{mark},,,{empty}
      trial,900,1,{empty},{empty}, {mark}red{mark}
      plain,950,2,{empty},{mark},{empty}
      """)

    expect plan.lines == [4, 5] and plan.cues[0].quiet_ms == 7
    expect trial_in(plan.cues[0]).values == ["", "{mark}red{mark}"]
    expect mistake("kind,time_ms,marker,{empty}\n") == "1: a column has no name"
  }
}

test "any kind of space is dropped from around any cell, and kept inside one" {
  space = each("\u{a0}", "\u{3000}")
  rows: List<List<Text>> = [
    ["kind", "time_ms", "marker", "word"],
    ["block", "", "", "none"],
    ["trial", "900", "1", "dark{space}red"],
  ]

  plan = read(rows.map(row => row.map(cell => "{space}{cell}{space}").join(",")).join("\n"))
  some(:header(header)) = message.decode(plan.cues[0].header) else panic("that isn't a header")
  expect header.details == [Detail { name: "word", value: "none" }]
  expect trial_in(plan.cues[0]).values == ["dark{space}red"]
}

fn mistake(text: Str) -> Text {
  _ = read(text) catch e { return "{e.line}: {e.problem}" }
  "accepted"
}

test mistake {
  ""                            => "1: there's no column called kind"
  "kind,time_ms\n"              => "1: there's no column called marker"
  "kind,time_ms,marker,\n"      => "1: a column has no name"
  "kind,time_ms,marker,block\n" => "1: the event table has its own column called block, so rename this one"
  "\u{feff}marker, kind ,time_ms\r\n,block,\r\n 1 , trial ,0\r\n" => "accepted"
}

fn row_mistake(rows: Str) -> Text { mistake("kind,time_ms,marker\n{rows}") }

test row_mistake {
  ""                                       => "1: the plan has no trials"
  "trial,5,1"                              => "2: a block has to come before the first trial"
  "block,,"                                => "2: this block has no trials"
  "block,,\nblock,,\ntrial,5,1"            => "2: this block has no trials"
  "block,5,"                               => "2: a block has no time_ms or marker, so leave them empty"
  "block,,\ntrail,5,1"                     => "3: kind has to be block, trial or plain"
  "block,,\ntrial,soon,1"                  => "3: {millis.expected}"
  "block,,\ntrial,5,0"                     => "3: marker has to be a whole number from 1 to 127"
  "block,,\ntrial,5,128"                   => "3: marker has to be a whole number from 1 to 127"
  "block,,\ntrial,5,1\ntrial,5,2"          => "4: time_ms has to be later than the previous marker's"
  "block,,\ntrial,5,1\nblock,,\ntrial,4,2" => "5: time_ms has to be later than the previous marker's"
}

test "broken CSV is refused at its line" {
  expect row_mistake("block,,\ntrial,5").starts_with("3: ")
  expect mistake("kind,time_ms,marker,word, word\n").starts_with("1: ")
}

test "a plain marker has no details, and takes the header if it's first in its block" {
  plan = read("kind,time_ms,marker\nplain,10,99\nblock,,\nplain,900,1\ntrial,950,2")
  expect plan.cues.map(cue => (cue.header.is_empty(), cue.details.is_empty()))
    == [(true, true), (false, true), (true, false)]
  expect trial_in(plan.cues[2]).number == 1
  expect plan.lines == [2, 4, 5]
}

test "mistakes with plain markers" {
  expect row_mistake("plain,5,1") == "1: the plan has no trials"
  expect row_mistake("block,,\nplain,5,1") == "2: this block has no trials"
  expect row_mistake("block,,\nplain,5,1\ntrial,6,1")
    == "3: marker 1 can't be both plain and a trial's"
  expect row_mistake("block,,\ntrial,5,1\nplain,5,2").starts_with("4: time_ms has to be later")
  expect mistake("kind,time_ms,marker,word\nblock,,,\ntrial,5,1,\nplain,6,2,red")
    == "4: a plain marker has no details, so leave them empty"
}

// There are few numbers, so that a trial and a plain marker often share one.
type Code = Int where 1 <= it <= 4
data Step { is_plain: Bool, starts_block: Bool, code: Code }
type Steps = List<Step> where it.size <= 8

test "a plan is refused just when any trial has any plain marker's number" (steps: Steps) {
  var rows = "block,,\ntrial,0,99\n"
  for at, step in steps {
    if step.starts_block and not step.is_plain { rows.add("block,,\n") }
    rows.add("{if step.is_plain { "plain" } else { "trial" }},{at + 1},{step.code}\n")
  }

  clash = steps.first_where(
    plain => plain.is_plain and steps.any(trial => not trial.is_plain and trial.code == plain.code)
  )
  match clash {
    some(step) =>
      expect row_mistake(rows).ends_with(": marker {step.code} can't be both plain and a trial's")
    none => expect row_mistake(rows) == "accepted"
  }
}

test "a trial's empty quiet_ms is its own block's, and isn't a detail" {
  plan = read("""
    kind,quiet_ms,time_ms,marker,word
    block,1200,,,a
    trial,,1,11,
    trial,0,2,11,
    trial, 60000 ,3,11,b
    plain,,4,2,
    trial,\u{a0},5,11,
    block,,,,a
    trial,,6,11,
    """)

  expect plan.cues.map(cue => Int(cue.quiet_ms)) == [1200, 0, 60_000, 0, 1200, 0]

  trials = plan.cues.filter(cue => cue.marker == 11).map(cue => trial_in(cue))
  expect trials.map(trial => Int(trial.quiet_ms)) == [1200, 0, 60_000, 1200, 0]
  expect trials[2].values == ["b"]

  details: List<Detail> = [Detail { name: "word", value: "a" }]
  expect message.decode(plan.cues[0].header)
    == :header(Header { plan: trials[0].plan, block: 1, trials_in_plan: 5, details })
}

fn quiet_mistake(rows: Str) -> Text { mistake("kind,time_ms,marker,quiet_ms\n{rows}") }

test "quiet_ms is a whole number up to 60,000" {
  cell = each("60001", "-1", "1.5", "5.0", "1e3", "5ms", "99999999999999999999")
  problem = "quiet_ms has to be a whole number from 0 to 60000"
  expect quiet_mistake("block,,,{cell}\ntrial,5,1,7") == "2: {problem}"
  expect quiet_mistake("block,,,7\ntrial,5,1,{cell}") == "3: {problem}"
}

test "a plain marker has no quiet_ms, not even 0" {
  expect quiet_mistake("block,,,\ntrial,5,1,\nplain,6,2,{each(0, 5)}")
    == "4: a plain marker has no quiet_ms, so leave it empty"
}

test "a detail can have a response column's name only if the plan has no quiet_ms" {
  name = each("response_marker", "rt_ms")
  expect mistake("kind,time_ms,marker,{name}\nblock,,,\ntrial,5,1,x") == "accepted"
  expect mistake("kind,time_ms,marker,{name},quiet_ms\nblock,,,,\ntrial,5,1,x,")
    == "1: the event table has its own column called {name}, so rename this one"
}
