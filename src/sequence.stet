// A timed sequence of keys, and how it's read from a file. README.md describes the format.
import ./binding { Binding }
import ./editor { Names, Timeout }
import ./keys { Keystroke }
import ./replay { Press }
import ./source { File }

pub type Pause = Duration where it >= 0ms

pub type Input = press(Keystroke) | wait(Pause)

pub data Sequence { start_mode: Text, inputs: List<Input> = [] }

// Time passes only in a wait.
pub spec fn length_of(inputs: [Input]) -> Duration {
  claim result >= 0ms

  last = inputs.last() else return 0ms
  length_of(inputs[..inputs.size - 1]) + if last is :wait(pause) { pause } else { 0ms }
}

pub spec fn presses_in(inputs: [Input]) -> [Press] {
  last = inputs.last() else return []
  earlier = inputs[..inputs.size - 1]
  presses_in(earlier)
    + if last is :press(key) { [Press { time: length_of(earlier), key }] } else { [] }
}

// Types the binding's keys in its mode, and then waits out the timeout. Every demonstration and
// every trial is made this way.
pub fn for_shortcut(binding: Binding, timeout: Timeout) -> Sequence {
  var inputs = binding.keys.map(key => Input.press(key))
  inputs.push(:wait(timeout))
  Sequence { start_mode: binding.mode, inputs }
}

pub fn load(file: File, modes: Names) -> Sequence {
  var sequence = Sequence { start_mode: modes[0] }, length = 0ms
  for index, line in file.lines() {
    match line.words {
      ["start", mode] if index == 0 => sequence.start_mode = line.mode(mode, modes)
      ["start", _] => fail line.problem("`start` has to come first")
      ["press", word] => for key in line.keys(word) { sequence.inputs.push(:press(key)) }
      ["wait", word] => {
        pause = line.duration(word)
        length = Duration.checked_from_micros(length.micros() + pause.micros())
          else fail line.problem("the sequence is too long for the clock")
        sequence.inputs.push(:wait(pause))
      }
      else => fail line.problem("expected `start MODE`, `press KEYS` or `wait TIME`")
    }
  }

  sequence
}

// Returns the lines of a file that would load as this sequence.
pub fn Sequence.lines(self) -> List<Text> {
  var lines: List<Text> = ["start {@start_mode}"], is_pressing = false
  for input in @inputs {
    match input {
      :press(key) if is_pressing => lines[lines.size - 1].add(key.written())
      :press(key) => lines.push("press {key.written()}")
      :wait(pause) => lines.push("wait {pause.ms()}ms")
    }

    is_pressing = input is :press(_)
  }

  lines
}
