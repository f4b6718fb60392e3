// Works out what an amplifier would record of a schedule, so that settings can be tried beforehand.
import ./recording { Rate }
import ./schedule_file { Write }
import ./wire { rest }

// The same value in `count` samples in a row.
pub data Run { value: u8, count: Int }

// The recording starts at time 0 and stops a second after the last write. For `glitch` samples
// after each write, only the lowest of the lines that have to change has done so.
pub fn record(writes: [Write], rate: Rate, glitch: Size) -> List<Run> {
  first = writes.first() else return [Run { value: rest, count: rate }]
  var runs: List<Run> = [Run { value: rest, count: first_sample(first, rate) }], previous = rest
  for at, write in writes {
    count = match writes.get(at + 1) {
      some(next) => first_sample(next, rate) - first_sample(write, rate)
      none => rate
    }

    settling = min(glitch, count)
    runs.push(Run { value: transitional(previous, write.value), count: settling })
    runs.push(Run { value: write.value, count: count - settling })
    previous = write.value
  }

  runs.filter(run => run.count > 0)
}

fn first_sample(write: Write, rate: Rate) -> Int {
  write.time.mul_div(rate, 1_000_000, :up) else panic("the ranges of Time and Rate make this fit")
}

fn transitional(from: u8, to: u8) -> u8 {
  changing = from ^ to
  from ^ (changing & (0 -% changing))
}
