import ./settings { Timer }
import ./test_frames { details, marker }
import ./wire { Marker }

fn header(block: Int, hand: Str, plan: PlanId = 1) -> Frame {
  named: List<Detail> = [Detail { name: "hand", value: hand }, Detail { name: "word", value: "" }]
  :header(Header { plan, block, trials_in_plan: 9, details: named })
}

fn describe(event: Event) -> Text {
  var words = List<Text>()
  if event.marker is some(pulse) { words.push("@{pulse.onset}") }
  if event.trial is some(trial) { words.push("#{trial.number}") }
  for detail in event.details { words.push("{detail.name}={detail.value}") }
  if event.label is some(label) { words.push(label.name) }
  if event.response is some(response) { words.push("{response.marker}+{response.micros}us") }
  for flag in event.flags { words.push(flag.name) }
  words.join(" ")
}

const long_enough = 2_000_000_000  // This many samples outlast every window here.

// Marker 9 is plain.
fn rows(recorded: [Frame], rate: Rate? = none, responses: [Marker] = []) -> List<Text> {
  timer = rate.map(known => Timer { rate: known, responses })
  assemble(recorded, long_enough, Settings { glitch: 2, plain: [9], timer })
    .map(event => describe(event))
}

test "a trial inherits from its header, and not from the trial before" {
  expect rows([
    header(1, "left"),
    marker(5, 100),
    details(1, 1, 110, ["both", "red"]),
    marker(5, 400),
    details(1, 2, 410, []),
    header(2, "right"),
    marker(5, 900),
    details(2, 3, 910, ["", "blue"]),
  ]) == ["@100 #1 hand=both word=red", "@400 #2 hand=left word=", "@900 #3 hand=right word=blue"]
}

test "a trial with damaged or missing details gets none" {
  expect rows([
    header(1, "left"),
    marker(5, 100),
    details(1, 1, 110, ["", "red"]),
    marker(5, 400),
    :damaged(410),
    marker(5, 700),
    marker(5, 900, is_exact: false),
  ])
    == [
      "@100 #1 hand=left word=red",
      "@400 damaged_details",
      "@700 no_details",
      "@900 no_details uncertain_onset",
    ]
}

test "details that are late, or name another marker, aren't the marker's" {
  expect rows([header(1, "left"), marker(5, 100), details(1, 1, 150, [])])
    == ["@100 #1 hand=left word="]
  expect rows([header(1, "left"), marker(5, 100), details(1, 2, 151, [])])
    == ["@100 no_details", "#2 hand=left word= no_marker"]
  expect rows([header(1, "left"), marker(4, 100), details(1, 1, 110, [])])
    == ["@100 no_details", "#1 hand=left word= no_marker"]
}

test "details with a long pause in them aren't the marker's" {
  expect rows([header(1, "left"), marker(5, 100), details(1, 1, 110, [], longest_gap: 50)])
    == ["@100 #1 hand=left word="]
  expect rows([header(1, "left"), marker(5, 100), details(1, 2, 110, [], longest_gap: 51)])
    == ["@100 no_details", "#2 hand=left word= no_marker"]
}

test "a trial whose header was lost inherits nothing, and keeps its own details" {
  expect rows([header(1, "left"), :damaged(50), marker(5, 100), details(2, 4, 110, ["", "red"])])
    == ["@100 #4 hand= word=red no_header"]
  expect rows([marker(5, 100), details(1, 1, 110, ["", "red"]), header(2, "right")])
    == ["@100 #1 hand= word=red no_header"]
}

test "another plan's header gives neither values nor names" {
  expect rows([header(1, "left", plan: 2), marker(5, 100), details(1, 1, 110, ["", "red"])])
    == ["@100 #1 unnamed_1= unnamed_2=red no_header"]
}

test "a header with too few details isn't the trial's" {
  expect rows([header(1, "left"), marker(5, 100), details(1, 1, 110, ["", "", "x"])])
    == ["@100 #1 hand= word= unnamed_3=x no_header"]
}

test "the previous trial's message, sent again, is flagged" {
  first: List<Frame> = [header(1, "left"), marker(5, 100), details(1, 1, 110, [])]
  expect rows(first + [marker(5, 400), details(1, 1, 410, [])])[1]
    == "@400 #1 hand=left word= out_of_order"

  next_plan = [header(1, "right", plan: 2), marker(5, 400), details(1, 1, 410, [], plan: 2)]
  expect rows(first + next_plan)[1] == "@400 #1 hand=right word="
}

// Whether this trial, whose marker is at sample 900, is out of order after these frames.
fn is_out_of_order(earlier: [Frame], number: Int, responses: [Marker] = []) -> Bool {
  listed = rows(earlier + whole_trial(number, 900), 1000, responses)
  listed[listed.size - 1].contains("out_of_order")
}

test "a trial is out of order if its number leaves none for an earlier marker of its value" {
  lone = marker(5, 400)
  expect is_out_of_order([lone], 1)
  expect is_out_of_order([lone, :damaged(410), marker(9, 500), marker(4, 600)], 1)
  expect is_out_of_order([details(1, 4, 110, [], plan: 2), lone], 1)
  expect is_out_of_order([details(1, 4, 110, []), header(1, "left"), lone], 5)

  expect not is_out_of_order([lone], 2)
  expect not is_out_of_order([details(1, 3, 110, []), lone], 5)
  expect not is_out_of_order([details(1, 4, 110, [], plan: 2), lone], 5)
}

test "only a flagged marker since the last message, over five spacings away, suggests a repeat" {
  expect not is_out_of_order([marker(4, 400)], 1)
  expect not is_out_of_order([marker(5, 400)], 1, responses: [5])
  expect not is_out_of_order([marker(5, 400), header(1, "left")], 1)
  expect not is_out_of_order([marker(5, 400), details(1, 1, 600, [])], 2)
  expect not is_out_of_order([marker(5, 850)], 1)
  expect is_out_of_order([marker(5, 849)], 1)
  expect is_out_of_order([marker(5, 820), marker(5, 860)], 1)
}

test "a trial that's out of order for both reasons has the flag once, in its usual place" {
  first = each(marker(9, 110), details(1, 1, 110, []))
  expect rows([first, marker(5, 400), marker(5, 900, is_exact: false), details(1, 1, 910, [])])[2]
    == "@900 #1 no_header out_of_order uncertain_onset"
}

test "a plain marker needs no details, but keeps any that are its own" {
  expect rows([marker(9, 100), :damaged(300), marker(9, 700, is_exact: false)])
    == ["@100 plain", "@700 plain uncertain_onset"]

  events = assemble(
    [header(1, "left"), marker(5, 100), details(1, 1, 110, [])],
    long_enough,
    Settings { glitch: 2, plain: [5] },
  )

  expect events.map(event => describe(event)) == ["@100 #1 hand=left word="]
}

test "short_marker comes after any other flags, and the row keeps its details" {
  short = marker(5, 400, is_exact: false, length: 4)
  expect rows([details(1, 1, 110, []), short, details(1, 1, 410, ["red"])])[1]
    == "@400 #1 unnamed_1=red no_header out_of_order uncertain_onset short_marker"
}

test "a marker without its own message is never short" {
  expect rows([
    header(1, "left"),
    marker(9, 100, length: 3),
    details(1, 1, 110, []),
    marker(5, 400, length: 3),
    details(1, 2, 451, []),
    marker(5, 700, length: 3),
    :damaged(710),
  ])
    == [
      "@100 plain",
      "#1 hand=left word= no_marker",
      "@400 no_details",
      "#2 hand=left word= no_marker",
      "@700 damaged_details",
    ]
}

test "a trial's marker may be short even if its number was given as plain" {
  events = assemble(
    [header(1, "left"), marker(5, 100, length: 4), details(1, 1, 110, [])],
    long_enough,
    Settings { glitch: 2, plain: [5] },
  )
  expect events.map(event => describe(event)) == ["@100 #1 hand=left word= short_marker"]
}

// A trial's marker at sample 100, these frames, and then its message, whose quiet time is 500 ms.
fn quiet_trial(between: [Frame], start: Size = 600, longest_gap: Int = 10) -> List<Frame> {
  first: List<Frame> = [header(1, "left"), marker(5, 100)]
  first + between + [details(1, 1, start, [], longest_gap: longest_gap, quiet_ms: 500)]
}

const joined = "@100 #1 hand=left word="
const unjoined = "#1 hand=left word= no_marker"

test "a message may be five spacings early or late for its quiet time, with no rounding" {
  (rate, earliest, latest) = each((1000, 550, 650), (1001, 551, 650), (999, 550, 649))
  for start in [earliest, latest] { expect rows(quiet_trial([], start), rate) == [joined] }
  for start in [earliest - 1, latest + 1, 110] {
    expect rows(quiet_trial([], start), rate) == ["@100 no_details", unjoined]
  }
}

test "a quiet time doesn't excuse a pause in the message" {
  expect rows(quiet_trial([], longest_gap: 50), 1000) == [joined]
  expect rows(quiet_trial([], longest_gap: 51), 1000) == ["@100 no_details", unjoined]
}

test "other markers and damage may lie in a quiet time, and the markers keep their rows" {
  expect rows(quiet_trial([marker(9, 200), marker(4, 300), :damaged(310), marker(3, 400)]), 1000)
    == [joined, "@200 plain", "@300 damaged_details", "@400 no_details"]
  expect rows(quiet_trial([:damaged(110)]), 1000) == [joined]
}

test "nothing may lie before a message that has no quiet time" {
  expect rows([header(1, "left"), marker(5, 100), marker(9, 110), details(1, 1, 120, [])], 1000)
    == ["@100 no_details", "@110 plain", unjoined]
}

test "a message can only belong to the latest marker with its number" {
  expect rows(quiet_trial([marker(5, 300)]), 1000)
    == ["@100 no_details", "@300 no_details", unjoined]
  expect rows(quiet_trial([marker(5, 120)]), 1000) == ["@100 no_details", "@120 #1 hand=left word="]
}

test "a readable message parts a marker from any later one" {
  expect rows(quiet_trial([header(1, "left")]), 1000) == ["@100 no_details", unjoined]
  expect rows(quiet_trial([details(1, 7, 300, [], plan: 2)]), 1000)
    == ["@100 no_details", "#7 no_header no_marker", unjoined]
}

test "a trial with a quiet time can get the same flags as one without" {
  short = marker(5, 400, is_exact: false, length: 4)
  recorded = [details(1, 1, 110, []), short, marker(9, 500), details(1, 1, 900, [], quiet_ms: 500)]
  expect rows(recorded, 1000)[1..]
    == ["@400 #1 no_header out_of_order uncertain_onset short_marker", "@500 plain"]
}

// Markers 100 and 101 are responses, and a sample takes a millisecond.
fn timed_rows(recorded: [Frame]) -> List<Text> { rows(recorded, 1000, [100, 101]) }

test "a trial's response is the first between its marker and its message" {
  expect timed_rows(quiet_trial([marker(9, 200), marker(101, 300), marker(100, 400)]))
    == ["{joined} 101+200000us", "@200 plain", "@300 response", "@400 response"]

  outside = [marker(100, 50)] + quiet_trial([]) + [marker(100, 900), :damaged(910)]
  expect timed_rows(outside) == ["@50 response", joined, "@900 response"]
}

test "a trial has no response without both its marker and its message" {
  expect timed_rows(quiet_trial([marker(100, 300)], 700))
    == ["@100 no_details", "@300 response", unjoined]
}

test "a reaction time runs between onsets, and not from or to where a marker settled" {
  stimulus = Frame.marker(Pulse { value: 5, onset: 100, settled: 101, end: 108, is_exact: true })
  press = Frame.marker(Pulse { value: 100, onset: 300, settled: 302, end: 308, is_exact: true })
  expect timed_rows([header(1, "left"), stimulus, press, details(1, 1, 600, [], quiet_ms: 500)])[0]
    == "{joined} 100+200000us"
}

test "a flagged marker makes the response uncertain, unless it comes after it" {
  flagged = each(marker(4, 300), marker(9, 300, is_exact: false))
  expect timed_rows(quiet_trial([flagged, marker(100, 400)]))[0]
    == "{joined} 100+300000us uncertain_response"
  expect timed_rows(quiet_trial([marker(9, 200), flagged]))[0] == "{joined} uncertain_response"
  expect timed_rows(quiet_trial([marker(100, 200), flagged]))[0] == "{joined} 100+100000us"
  expect rows(quiet_trial([flagged]), 1000)[0] == joined
}

test "a response's own flag makes it uncertain, but a later one's doesn't, and nor does damage" {
  unclear = marker(101, 300, is_exact: false)
  expect timed_rows(quiet_trial([unclear]))
    == ["{joined} 101+200000us uncertain_response", "@300 response uncertain_onset"]
  expect timed_rows(quiet_trial([:damaged(150), marker(100, 200), unclear]))[0]
    == "{joined} 100+100000us"
}

test "uncertain_response comes after any flag but short_marker" {
  short = marker(5, 400, is_exact: false, length: 4)
  recorded = [details(1, 1, 110, []), short, marker(4, 500), details(1, 1, 900, [], quiet_ms: 500)]
  expect timed_rows(recorded)[1]
    == "@400 #1 no_header out_of_order uncertain_onset uncertain_response short_marker"
}

// As timed_rows, but a response may come up to a second after its trial's marker.
fn window_rows(
  recorded: [Frame],
  rate: Rate = 1000,
  sample_count: Size = long_enough,
) -> List<Text> {
  timer = Timer { rate, responses: [100, 101], window_ms: 1000 }
  settings = Settings { glitch: 2, plain: [9], timer }
  assemble(recorded, sample_count, settings).map(event => describe(event))
}

// The last of its plan's nine trials, with its marker at sample 100, and then these frames.
fn last_trial(later: [Frame]) -> List<Frame> {
  first: List<Frame> = [header(1, "left"), marker(5, 100), details(1, 9, 110, [])]
  first + later
}

const last_joined = "@100 #9 hand=left word="

test "a window runs between onsets, and isn't rounded to the microsecond" {
  settling =
    Frame.marker(Pulse { value: 100, onset: 1100, settled: 1102, end: 1108, is_exact: true })
  expect window_rows(last_trial([settling]))[0] == "{last_joined} 100+1000000us"

  rate = 1_000_000_000
  expect window_rows(last_trial([marker(100, 100 + rate)]), rate)[0]
    == "{last_joined} 100+1000000us"
  expect window_rows(last_trial([marker(100, 101 + rate)]), rate)[0] == last_joined
}

test "a miss is uncertain until the recording has the last whole sample of its window" {
  timer = Timer { rate: 999, responses: [100], window_ms: 500 }
  settings = Settings { glitch: 2, timer }
  expect assemble(last_trial([]), 599, settings)[0].flags == [:uncertain_response]
  expect assemble(last_trial([]), 600, settings)[0].flags == []

  no_window = Settings { glitch: 2, timer: Timer { ..timer, window_ms: none } }
  expect assemble(last_trial([]), 599, no_window)[0].flags == []
}

// The row of the last trial, if these frames follow it and the recording stops inside its window.
fn stopped_row(later: [Frame]) -> Text { window_rows(last_trial(later), sample_count: 900)[0] }

test "a response or an early end makes up for a short recording, and nothing else does" {
  expect stopped_row([marker(100, 500)]) == "{last_joined} 100+400000us"
  expect stopped_row([marker(4, 500)]) == last_joined
  expect stopped_row([details(1, 1, 500, [], plan: 2)]) == last_joined
  expect stopped_row([marker(9, 400), :damaged(500), header(1, "left")])
    == "{last_joined} uncertain_response"
}

test "a cut-off miss with other flags gets uncertain_response once, in its usual place" {
  short = marker(5, 400, is_exact: false, length: 4)
  recorded = [short, details(1, 1, 410, []), marker(9, 800, is_exact: each(true, false))]
  expect window_rows(recorded, sample_count: 900)[0]
    == "@400 #1 no_header uncertain_onset uncertain_response short_marker"
}

test "the marker that ends a window doesn't flag its trial, but a plain one inside it can" {
  expect window_rows(last_trial([marker(4, 400, is_exact: false), marker(100, 500)]))[0]
    == last_joined
  expect window_rows(last_trial([marker(9, 1100, is_exact: false)]))[0]
    == "{last_joined} uncertain_response"
  expect window_rows(last_trial([marker(9, 1101, is_exact: false)]))[0] == last_joined
}

test "an unknown marker before the trial's message doesn't end its window, and nor does damage" {
  first: List<Frame> = [header(1, "left"), marker(5, 100), marker(4, 200)]
  expect window_rows(first + [details(1, 9, 600, [], quiet_ms: 500), marker(100, 900)])[0]
    == "{last_joined} 100+800000us uncertain_response"
  expect window_rows(last_trial([:damaged(400), marker(100, 900)]))[0]
    == "{last_joined} 100+800000us"
}

test "a trial's marker ends the window before it, even if it was given as plain or a response" {
  (plain, response) = each((Marker(5), Marker(101)), (Marker(9), Marker(5)))
  timer = Timer { rate: 1000, responses: [100, response], window_ms: 1000 }
  settings = Settings { glitch: 2, plain: [plain], timer }
  recorded = [
    header(1, "left"),
    marker(5, 100),
    details(1, 8, 110, []),
    marker(5, 400),
    details(1, 9, 410, []),
    marker(100, 700),
  ]

  expect assemble(recorded, long_enough, settings).map(event => describe(event))
    == ["@100 #8 hand=left word=", "@400 #9 hand=left word= 100+300000us", "@700 response"]
}

test "a window gives no response to a row that lacks its marker or its message" {
  expect window_rows(quiet_trial([marker(100, 300)], 700) + [marker(100, 900)])
    == ["@100 no_details", "@300 response", unjoined, "@900 response"]
}

test "another trial's message ends a window, though its marker was lost" {
  first: List<Frame> = [header(1, "left"), marker(5, 100), details(1, 1, 110, [])]
  expect window_rows(first + [details(1, 2, 510, []), marker(100, 900)])
    == [joined, "#2 hand=left word= no_marker", "@900 response"]
}

// The row of this trial of nine, whose marker is at 100 and is followed by its message, the frames
// `before`, a response at 500 and the frames `after`.
fn late_row(number: Int, before: [Frame], after: [Frame]) -> Text {
  first: List<Frame> = [header(1, "left"), marker(5, 100), details(1, number, 110, [])]
  window_rows(first + before + [marker(100, 500)] + after)[0]
    .trim_prefix("@100 #{number} hand=left word= ")
}

// A marker at this sample, and its message.
fn whole_trial(number: Int, onset: Size, plan: PlanId = 1, block: Int = 1) -> List<Frame> {
  [marker(5, onset), details(block, number, onset + 10, [], plan: plan)]
}

const certain = "100+400000us"
const uncertain = "100+400000us uncertain_response"

test "a response after the details is uncertain if a trial may have been lost before it" {
  expect late_row(1, [], whole_trial(2, 510)) == certain
  expect late_row(1, [], whole_trial(3, 900)) == uncertain
  expect late_row(1, [:damaged(400)], whole_trial(3, 900)) == uncertain
  expect late_row(1, [], [:damaged(600)] + whole_trial(3, 900)) == uncertain
  expect late_row(1, [header(2, "right")], whole_trial(2, 900, block: 2)) == certain
  expect late_row(8, [], []) == uncertain
  expect late_row(9, [], []) == certain
}

test "a response before the details, or none, is never in doubt for a lost trial" {
  expect window_rows(quiet_trial([marker(100, 500)]) + whole_trial(3, 900))[0]
    == "{joined} {certain}"
  expect window_rows(quiet_trial([]) + whole_trial(3, 900))[0] == joined
}

test "a row that's already flagged gets no other flag for a lost trial" {
  expect window_rows(
    [marker(5, 100), details(1, 1, 110, []), marker(100, 500)] + whole_trial(3, 900)
  )[0] == "@100 #1 {certain} no_header"
}

test "a response is certain if the next trial's lost marker wasn't due yet" {
  expect late_row(1, [], [details(1, 2, 551, [])]) == certain
  expect late_row(1, [], [details(1, 2, 550, [])]) == uncertain
  expect late_row(1, [], [details(1, 2, 851, [], quiet_ms: 300)]) == certain
  expect late_row(1, [], [details(1, 2, 850, [], quiet_ms: 300)]) == uncertain
  expect late_row(1, [], [details(1, 3, 2000, [])]) == uncertain
  expect late_row(1, [], [marker(4, 600), :damaged(610), details(1, 3, 2000, [])]) == certain

  // This may be the marker of trial 3, whose sender stalled.
  expect late_row(1, [], [marker(5, 600), details(1, 3, 2000, [])]) == uncertain
}

test "a response is certain if each trial that lost its message has a marker after it" {
  expect late_row(1, [], [marker(5, 600)] + whole_trial(3, 900)) == certain
  expect late_row(1, [], [marker(4, 600), :damaged(610)] + whole_trial(3, 900)) == certain
  expect late_row(1, [], [marker(5, 600)] + whole_trial(4, 900)) == uncertain
  expect late_row(7, [], [marker(5, 600), marker(5, 900)]) == certain
}

test "no stray, plain or split marker makes up for a lost one" {
  expect late_row(1, [], [marker(4, 600)] + whole_trial(3, 900)) == uncertain
  expect late_row(1, [], [marker(9, 600), :damaged(610)] + whole_trial(3, 900)) == uncertain
  expect late_row(1, [], [marker(5, 895, length: 3)] + whole_trial(3, 900)) == uncertain
}

test "a lost trial may be the last of one run, or the first of the next" {
  plan = each(PlanId(1), PlanId(2))
  start = header(1, "left", plan: plan)
  expect late_row(9, [], [start] + whole_trial(1, 900, plan)) == certain
  expect late_row(9, [start], whole_trial(1, 900, plan)) == certain
  expect late_row(9, [], whole_trial(1, 900, plan)) == certain
  expect late_row(9, [], [start] + whole_trial(2, 900, plan)) == certain

  expect late_row(8, [], [start] + whole_trial(1, 900, plan)) == uncertain
  expect late_row(8, [], whole_trial(1, 900, plan)) == uncertain
  expect late_row(9, [], whole_trial(2, 900, plan)) == uncertain
  expect late_row(9, [start], whole_trial(2, 900, plan)) == uncertain
  expect late_row(1, [start], whole_trial(2, 900, plan)) == uncertain
  expect late_row(9, [start], []) == uncertain
}

test "a repeated number may be a restart's, though it may be a stuck sender's" {
  number = each(1, 3, 9)
  expect late_row(number, [], whole_trial(number, 900)) == uncertain
}

test "a block that goes back shows a restart, even if the trials' numbers carry on" {
  expect late_row(1, [header(2, "right")], whole_trial(2, 900)) == uncertain
  expect late_row(1, [], [header(2, "right")] + whole_trial(2, 900)) == uncertain
  expect late_row(1, [header(2, "right")], [header(2, "right")] + whole_trial(2, 900, block: 2))
    == uncertain
}

test "a run that left only a header has lost its trials" {
  start = header(1, "left", plan: 2)
  expect late_row(9, [start], whole_trial(1, 900, 3)) == uncertain
  expect late_row(9, [start, start], whole_trial(1, 900, 2)) == uncertain
}

test "if a run is first seen at a later block, each trial before that needs a marker" {
  plan: PlanId = 2
  second = header(2, "right", plan: plan)
  expect late_row(9, [], [second]) == uncertain
  expect late_row(9, [], [second, marker(5, 700)] + whole_trial(2, 900, plan, 2)) == uncertain

  one_found: List<Frame> = [marker(5, 600), second]
  expect late_row(9, [], one_found + whole_trial(2, 900, plan, 2)) == certain
  expect late_row(9, [], one_found + whole_trial(3, 900, plan, 3)) == certain
  expect late_row(9, [], one_found + [marker(5, 700)] + whole_trial(3, 900, plan, 2)) == certain
  expect late_row(
    9,
    [],
    one_found + [marker(4, 700), :damaged(710), details(2, 3, 910, [], plan: plan)],
  ) == certain

  // The first block may have had two trials.
  expect late_row(9, [], one_found + whole_trial(3, 900, plan, 2)) == uncertain
  expect late_row(9, [], one_found) == uncertain
}

test "the largest numbers that a message can have don't overflow the count of trials" {
  largest = Int.max_value()
  huge = Frame.header(Header { plan: 2, block: largest, trials_in_plan: largest, details: [] })
  expect late_row(1, [huge, huge], [huge, huge] + whole_trial(largest, 900, 2)) == uncertain
}
