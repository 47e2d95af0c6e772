// Explains each user-agent string on standard input, which has one on each line. With --plus,
// they're from a log that writes each space as "+".
import clientid { Finding, Identity, Kind, Table }
import io
import ./browsers

fn main() -> u8 {
  plus_is_space = match Env.args() {
    [] => false
    ["--plus"] => true
    else => return io.report(2, "usage: demo [--plus] < strings")
  }

  known = Table(browsers.rules, browsers.imitations).with_harmless(browsers.harmless)
  io.each_stdin_line(line => {
    report = known.identify(line.utf8_lossy(), plus_is_space)
    for kind in Kind.all { print_finding(kind, report.of(kind)) }
    if not report.unexplained.is_empty() {
      Console.print("unexplained: {report.unexplained.map(token => token.text).join(", ")}")
    }

    Console.print("")
  })

  0
}

fn print_finding(kind: Kind, finding: Finding) {
  best = finding.best.map(describe)
  Console.print("{kind}: {if best.is_empty() { "unknown" } else { best.join(" or ") }}")
  for entry in finding.set_aside {
    Console.print("  not {describe(entry.identity)}, imitated by {entry.imitated_by.join(", ")}")
  }
}

fn describe(identity: Identity) -> Text {
  version = if identity.version is some(found) { " {found}" } else { "" }
  "{identity.name}{version} [{identity.evidence.map(token => token.text).join(" ")}]"
}
