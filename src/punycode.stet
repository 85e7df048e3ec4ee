// Writes one label of a domain in ASCII, as RFC 3492 says. The numbers are that RFC's.

pub fn encode(label: [Char]) -> Text {
  var encoded = Text.from_chars(label.filter(char => Int(char) < 128))
  var done = encoded.size, code = 128, delta = 0, bias = 72, damping = 700
  if done > 0 { encoded.push('-') }
  while label.map(char => Int(char)).filter(it => it >= code).min() is some(next) {
    delta += (next - code) * (done + 1)
    for char in label {
      if Int(char) < next { delta += 1 }
      if Int(char) != next { continue }
      encoded.add(digits_of(delta, bias))
      done += 1
      bias = bias_after(delta / damping, done)
      delta = 0
      damping = 2
    }

    delta += 1
    code = next + 1
  }

  "xn--{encoded}"
}

const digits = "abcdefghijklmnopqrstuvwxyz0123456789"

fn digits_of(number: Int, bias: Int) -> Text {
  var written = "", rest = number
  loop {
    threshold = (36 * (written.size + 1) - bias).clamp(1, 26)
    if rest < threshold { return "{written}{Char(digits[rest])}" }
    written.add("{Char(digits[threshold + (rest - threshold) % (36 - threshold)])}")
    rest = (rest - threshold) / (36 - threshold)
  }
}

fn bias_after(damped: Int, done: Int) -> Int {
  var delta = damped + damped / done, bias = 0
  while delta > 455 {
    delta /= 35
    bias += 36
  }

  bias + 36 * delta / (delta + 38)
}
