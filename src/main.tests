// What the tests in main_*.tests share. They run the real main on a simulated machine.
import server/scenarios { CommandResult, run_command }

pub const plan_text = """
  kind,time_ms,marker,hand,word
  block,,,left,
  trial,1000,11,,red
  trial,2000,11,,red
  block,,,right,
  trial,4000,12,,blue
  trial,5000,11,both,green

  """

pub const full_table = table_of(
  ["hand", "word"],
  [
    "1000,1000,11,1,1,ok,left,red",
    "2000,2000,11,1,2,ok,left,red",
    "4000,4000,12,2,3,ok,right,blue",
    "5000,5000,11,2,4,ok,both,green",
  ],
)

pub fn word_plan(rows: [Str]) -> Text { "kind,time_ms,marker,word\n{rows.join("\n")}\n" }

pub const two_trials = word_plan(["block,,,", "trial,500,22,RED", "trial,1000,22,BLUE"])

pub const abc_plan =
  word_plan(["block,,,", "trial,1000,11,A", "trial,3000,11,B", "trial,5000,11,C"])

pub fn with_tool(scene: fn()) {
  scenarios.run(main, autostart: false, files: [("plan.csv", plan_text)], scene)
}

// What an amplifier would record of the schedule, at one sample a millisecond with no glitches.
pub fn recording_of(plan_file: Str) -> List<u8> {
  outcome = run_command("schedule -", input: plan_file)
  expect outcome.exit_code == 0

  var samples = List<u8>(), value: u8 = 0
  for line in outcome.stdout.lines()[1..] {
    cells = line.split(',').list()
    samples.grow_to(cells[0].to_int() else panic("times are whole"), value)
    value = u8(cells[1].to_int() else panic("values are numbers"))
  }

  samples + List.filled(10, u8(0))
}

// What `simulate` records of this plan at 1000 Hz.
pub fn simulated(plan_file: [u8]) -> List<u8> {
  schedule_text = run_command("schedule -", input: plan_file).stdout
  recorded = run_command("simulate - --rate 1000", input: schedule_text).stdout
  recorded.lines().map(line => u8(line.to_int() else panic("samples are numbers")))
}

// A recording of this size. Each burst has a position, and values to put in every other sample.
pub fn bursts(size: Size, placed: [(Int, List<u8>)]) -> Text {
  var samples = List.filled(size, u8(0))
  for (start, values) in placed {
    for at, value in values { samples[start + 2 * at] = value }
  }

  as_text(samples)
}

pub fn as_text(samples: [u8]) -> Text { samples.map(sample => "{sample}").join("\n") }

pub fn fill(edit samples: [u8], value: u8) {
  for edit sample in samples { sample = value }
}

pub fn decoded(samples: [u8], options: Str = "") -> CommandResult {
  run_command("decode - --raw {options}", input: samples)
}

pub const long_window = "--rate 1000 --response 100 --window 5000"

pub fn decoded_with_short_window(input: Str) -> CommandResult {
  run_command("decode - --glitch 0 --rate 1000 --response 100 --window 150", input: input)
}

// An event table that has these columns after its own.
pub fn table_of(columns: [Str], rows: [Str]) -> Text {
  var text = "sample,settled,marker,block,trial,status"
  for name in columns { text.add(",{name}") }
  for row in rows { text.add("\n{row}") }
  text + "\n"
}

pub fn word_table(rows: [Str]) -> Text { table_of(["word"], rows) }

pub fn response_table(rows: [Str]) -> Text { table_of(["response_marker", "rt_ms", "word"], rows) }

pub fn messages(lines: [Str]) -> Text { lines.map(line => "trigline: {line}\n").join("") }

pub fn refusal(exit_code: u8, lines: [Str]) -> CommandResult {
  CommandResult { exit_code, stderr: messages(lines) }
}
