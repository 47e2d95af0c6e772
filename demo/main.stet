// Explains each user-agent string on standard input, which has one on each line. With --plus,
// they're from a log that writes each space as "+".
import clientid { Finding, Identity, Kind, Table }
import io
import ./browsers

// A stranger wrote the strings, and a control character could overwrite what's on the terminal.
claim before Console.print(line) { has_no_controls(line.bytes) }
claim never uses Stdout except [Console.print]

// In UTF-8, U+0080 to U+009F are 0xc2 followed by those bytes.
spec fn has_no_controls(text: [u8]) -> Bool {
  every at, byte in text {
    byte >= 0x20 and byte != 0x7f and not (byte == 0xc2 and text.get(at + 1) is some(0x80..=0x9f))
  }
}

fn main() -> u8 {
  plus_is_space = match Env.args() {
    [] => false
    ["--plus"] => true
    else => return io.report(2, "usage: demo [--plus] < strings")
  }

  known = Table(browsers.rules, browsers.imitations).with_harmless(browsers.harmless)
  io.each_stdin_line(line => {
    report = known.identify(line.utf8_lossy(), plus_is_space)
    for kind in Kind.all { print_finding(kind, report.of(kind)) }
    if not report.unexplained.is_empty() {
      print_line("unexplained: {report.unexplained.map(token => token.text).join(", ")}")
    }

    print_line("")
  })

  0
}

fn print_finding(kind: Kind, finding: Finding) {
  best = finding.best.map(describe)
  print_line("{kind}: {if best.is_empty() { "unknown" } else { best.join(" or ") }}")
  for entry in finding.set_aside {
    print_line("  not {describe(entry.identity)}, imitated by {entry.imitated_by.join(", ")}")
  }
}

fn describe(identity: Identity) -> Text {
  version = if identity.version is some(found) { " {found}" } else { "" }
  "{identity.name}{version} [{identity.evidence.map(token => token.text).join(" ")}]"
}

// Prints a line, with each of its control characters written as in `\x1b`.
fn print_line(line: Str) {
  // Nearly every line is plain ASCII, and needn't be copied.
  if line.bytes.all(byte => byte is ' '..='~') { return Console.print(line) }

  var escaped = ""
  for c in line.chars {
    invariant has_no_controls(escaped.bytes)

    if Int(c) is 0..=0x1f | 0x7f..=0x9f {
      escaped.add("\\x{Int(c).hex(2)}")
    } else {
      escaped.push_char(c)
    }
  }

  Console.print(escaped)
}
