import clientid { Finding, Report, Table }
import /tests/helpers { named }

// The demo's answer, which has to be the same if its table is reversed.
fn identify(text: Str, plus_is_space: Bool = false) -> Report {
  known = Table(rules, imitations).with_harmless(harmless)
  reversed = Table(rules.reversed(), imitations.reversed()).with_harmless(harmless.reversed())
  report = known.identify(text, plus_is_space)
  expect reversed.identify(text, plus_is_space) == report
  report
}

// What a report names of each kind.
data Named { client: List<Text>, engine: List<Text>, platform: List<Text> }

fn all_named(report: Report) -> Named {
  Named {
    client: named(report.client),
    engine: named(report.engine),
    platform: named(report.platform),
  }
}

fn set_aside(finding: Finding) -> List<Text> { finding.set_aside.map(entry => entry.identity.name) }

// What a report says of the client. A list that a test leaves out has to be empty.
data Clients { named: List<Text> = [], set_aside: List<Text> = [], unexplained: List<Text> = [] }

fn clients_in(text: Str) -> Clients {
  report = identify(text)
  Clients {
    named: named(report.client),
    set_aside: set_aside(report.client),
    unexplained: report.unexplained.map(token => token.text),
  }
}

const webkit = "AppleWebKit/537.36 (KHTML, like Gecko)"
const apple = "AppleWebKit/605.1.15 (KHTML, like Gecko)"
const windows = "Mozilla/5.0 (Windows NT 10.0; Win64; x64)"

test "real clients are told from those that they imitate" {
  (text, expected) = each(
    (
      "{windows} {webkit} Chrome/120.0.0.0 Safari/537.36",
      Named {
        client: ["Chrome 120.0.0.0"],
        engine: ["Blink 120.0.0.0"],
        platform: ["Windows NT 10.0"],
      },
    ),
    (
      "{windows} {webkit} Chrome/120.0.0.0 Safari/537.36 Edg/120.0.2210.91",
      Named {
        client: ["Edge 120.0.2210.91"],
        engine: ["Blink 120.0.0.0"],
        platform: ["Windows NT 10.0"],
      },
    ),
    (
      "{windows} AppleWebKit/534.13 (KHTML, like Gecko) Chrome/9.0.597.98 Safari/534.13",
      Named {
        client: ["Chrome 9.0.597.98"],
        engine: ["WebKit 534.13"],
        platform: ["Windows NT 10.0"],
      },
    ),
    (
      "Mozilla/5.0 (Macintosh; Intel Mac OS X 10_15_7) {apple} Version/17.1 Safari/605.1.15",
      Named { client: ["Safari 17.1"], engine: ["WebKit 605.1.15"], platform: ["macOS 10_15_7"] },
    ),
    (
      "Mozilla/5.0 (iPhone; CPU iPhone OS 17_1 like Mac OS X) {apple} "
        + "CriOS/120.0.6099.119 Mobile/15E148 Safari/604.1",
      Named {
        client: ["Chrome 120.0.6099.119"],
        engine: ["WebKit 605.1.15"],
        platform: ["iOS 17_1"],
      },
    ),
    (
      "Mozilla/5.0 (iPad; CPU OS 12_2 like Mac OS X) {apple} Mobile/15E148",
      Named { client: [], engine: ["WebKit 605.1.15"], platform: ["iOS 12_2"] },
    ),
    (
      "Mozilla/5.0 (Linux; Android 11; moto g(9) play Build/RPXS31; wv) {webkit} "
        + "Version/4.0 Chrome/119.0 Mobile Safari/537.36 [FB_IAB/FB4A;FBAV/442.0;]",
      Named { client: ["WebView 119.0"], engine: ["Blink 119.0"], platform: ["Android 11"] },
    ),
    (
      "Mozilla/5.0 (X11; Ubuntu; Linux x86_64; rv:109.0) Gecko/20100101 Firefox/115.0",
      Named { client: ["Firefox 115.0"], engine: ["Gecko 109.0"], platform: ["Linux"] },
    ),
    (
      "Mozilla/5.0 (Windows NT 6.1; WOW64; Trident/7.0; rv:11.0) like Gecko",
      Named {
        client: ["Internet Explorer 11.0"],
        engine: ["Trident 7.0"],
        platform: ["Windows NT 6.1"],
      },
    ),
    (
      "Mozilla/4.0 (compatible; MSIE 8.0; Windows NT 5.1; Trident/4.0; .NET CLR 2.0.50727)",
      Named {
        client: ["Internet Explorer 8.0"],
        engine: ["Trident 4.0"],
        platform: ["Windows NT 5.1"],
      },
    ),
    (
      "Mozilla/5.0 AppleWebKit/537.36 (KHTML, like Gecko; compatible; Googlebot/2.1; "
        + "+http://example.com/bot.html) Chrome/120.0 Safari/537.36",
      Named { client: ["Googlebot 2.1"], engine: ["Blink 120.0"], platform: [] },
    ),
    ("curl/8.5.0-DEV", Named { client: ["curl 8.5.0-DEV"], engine: [], platform: [] }),
  )

  expect all_named(identify(text)) == expected
  expect all_named(identify(text.replace(each("(", ")"), " "))) == expected
  expect all_named(identify(text.replace(" ", "+"), plus_is_space: true)) == expected
}

const android = "Mozilla/5.0 (Linux; Android 10; K)"
const iphone = "Mozilla/5.0 (iPhone; CPU iPhone OS 17_2 like Mac OS X)"

test "Edge and Firefox on phones win over the browsers that they imitate" {
  edge_on_android =
    identify("{android} {webkit} Chrome/120.0.0.0 Mobile Safari/537.36 EdgA/120.0.2210.115")
  expect all_named(edge_on_android) == Named {
    client: ["Edge 120.0.2210.115"],
    engine: ["Blink 120.0.0.0"],
    platform: ["Android 10"],
  }

  expect set_aside(edge_on_android.client) == ["Chrome", "Safari"]

  firefox_on_ios = identify("{iphone} {apple} FxiOS/121.0 Mobile/15E148 Safari/605.1.15")
  expect all_named(firefox_on_ios)
    == Named { client: ["Firefox 121.0"], engine: ["WebKit 605.1.15"], platform: ["iOS 17_2"] }
  expect set_aside(firefox_on_ios.client) == ["Safari"]

  edge_on_ios =
    identify("{iphone} {apple} EdgiOS/120.0.2210.126 Version/17.0 Mobile/15E148 Safari/604.1")
  expect all_named(edge_on_ios) == Named {
    client: ["Edge 120.0.2210.126"],
    engine: ["WebKit 605.1.15"],
    platform: ["iOS 17_2"],
  }

  expect set_aside(edge_on_ios.client) == ["Safari"]
}

type Browser = chrome | edge | firefox
type Device = desktop | android_phone | iphone | ipad

// What each browser sends from each device. A new case of either type needs its rows here.
fn user_agent(browser: Browser, device: Device, version: Str) -> Text {
  ios = if device == :ipad { "Mozilla/5.0 (iPad; CPU OS 17_2 like Mac OS X)" } else { iphone }
  match (browser, device) {
    (:chrome, :desktop) => "{windows} {webkit} Chrome/{version} Safari/537.36"
    (:chrome, :android_phone) => "{android} {webkit} Chrome/{version} Mobile Safari/537.36"
    (:chrome, :iphone | :ipad) => "{ios} {apple} CriOS/{version} Mobile/15E148 Safari/604.1"
    (:edge, :desktop) => "{windows} {webkit} Chrome/120.0 Safari/537.36 Edg/{version}"
    (:edge, :android_phone) => "{android} {webkit} Chrome/120.0 Mobile Safari/537.36 EdgA/{version}"
    (:edge, :iphone | :ipad) =>
      "{ios} {apple} EdgiOS/{version} Version/17.0 Mobile/15E148 Safari/604.1"
    (:firefox, :desktop) =>
      "Mozilla/5.0 (X11; Linux x86_64; rv:109.0) Gecko/20100101 Firefox/{version}"
    (:firefox, :android_phone) =>
      "Mozilla/5.0 (Android 14; Mobile; rv:109.0) Gecko/109.0 Firefox/{version}"
    (:firefox, :iphone | :ipad) => "{ios} {apple} FxiOS/{version} Mobile/15E148 Safari/605.1.15"
  }
}

test "a browser is named alone, with its own version, on every device" {
  browser = each(Browser.all)
  version = each("99.1", "121.0.3")
  text = user_agent(browser, each(Device.all), version)
  expect named(identify(text).client).map(name => name.lower_ascii()) == ["{browser} {version}"]
}

test "two imitators of Chrome are reported together" {
  expect all_named(identify("Chrome/120 Safari/537 OPR/106 Edg/120"))
    == Named { client: ["Edge 120", "Opera 106"], engine: ["Blink 120"], platform: [] }
}

test "a robot that the table doesn't list is caught, and Googlebot wins over that" {
  bingbot = "Mozilla/5.0 AppleWebKit/537.36 (KHTML, like Gecko; compatible; bingbot/2.0; "
    + "+http://www.bing.com/bingbot.htm) Chrome/116.0 Safari/537.36"
  expect clients_in(bingbot)
    == Clients { named: ["Other robot 2.0"], set_aside: ["Chrome", "Safari"] }
  expect clients_in("Mozilla/5.0 (compatible; Googlebot/2.1; +http://www.google.com/bot.html)")
    == Clients { named: ["Googlebot 2.1"], set_aside: ["Other robot"] }
  expect clients_in("Googlebot-Image/1.0") == Clients { named: ["Googlebot 1.0"] }
}

test "a robot wins over every browser" {
  (robot, name) = each(
    ("YandexBot/3", "Other robot 3"),
    ("Baiduspider/3", "Other robot 3"),
    ("SiteCrawler/3", "Other robot 3"),
    ("Googlebot/3", "Googlebot 3"),
    ("Googlebot-News/3", "Googlebot 3"),
  )
  browser = each("Chrome", "Edg", "Firefox", "MSIE", "OPR", "Safari", "(wv) Chrome")
  expect named(identify("{browser}/9 (compatible; {robot})").client) == [name]
}

test "a CUBOT phone isn't a robot, though a spider may claim to be one" {
  phone = "Mozilla/5.0 (Linux; Android 9; CUBOT X19 Build/PPR1) {webkit} "
    + "Chrome/120.0 Mobile Safari/537.36"
  expect clients_in(phone) == Clients { named: ["Chrome 120.0"], set_aside: ["Safari"] }
  expect clients_in("{phone} Bytespider/1")
    == Clients { named: ["Other robot 1"], set_aside: ["Chrome", "Safari"] }
  expect clients_in("{phone} bingbot/2")
    == Clients { named: ["Chrome 120.0"], set_aside: ["Safari"], unexplained: ["bingbot/2"] }
}

test "a browser that the table doesn't list is left over" {
  samsung = "Mozilla/5.0 (Linux; Android 13; SM-S918B) {webkit} SamsungBrowser/23.0 "
    + "Chrome/115.0 Mobile Safari/537.36 [FBAV/445.0;]"
  expect clients_in(samsung) == Clients {
    named: ["Chrome 115.0"],
    set_aside: ["Safari"],
    unexplained: ["SamsungBrowser/23.0", "FBAV/445.0"],
  }

  expect clients_in("{windows} {webkit} HeadlessChrome/120.0 Safari/537.36")
    == Clients { named: ["Safari"], unexplained: ["HeadlessChrome/120.0"] }
}

test "nothing is left over of a browser that the table lists" {
  expect identify(user_agent(each(Browser.all), each(Device.all), "121.0")).unexplained.is_empty()
}

test "a robot that says it's like Googlebot isn't Googlebot" {
  expect clients_in("Mozilla/5.0 (compatible; Feedbot/1.0; like Googlebot)")
    == Clients { named: ["Other robot 1.0"] }
  expect clients_in("Zed/1 (LIKE Googlebot-Image/1.0)")
    == Clients { unexplained: ["Zed/1", "Googlebot-Image/1.0"] }

  real = "Mozilla/5.0 AppleWebKit/537.36 (KHTML, like Gecko; compatible; Googlebot/2.1) "
    + "Chrome/120.0 Safari/537.36"
  expect clients_in(real)
    == Clients { named: ["Googlebot 2.1"], set_aside: ["Chrome", "Other robot", "Safari"] }
}

// The names come from the table, so a rule that's added for Googlebot is held to this too.
test "each of Googlebot's names is Googlebot, unless the string says that it's only like it" {
  rule = each(rules.filter(listed => listed.name == "Googlebot"))
  name = rule.token.replace("*", "News") + each("", "/2.1", " 2.1")
  (lead, is_likeness) = each(
    ("", false),
    ("like Gecko; ", false),
    ("like; ", false),
    ("unlike ", false),
    ("like ", true),
    ("compatible; LIKE  ", true),
    ("Googlebot; Googlebot-Image; like ", true),
  )

  text = each("Feedbot/9 ({lead}{name})", "{lead}{name} Feedbot/9")
  finding = identify(text).client
  if is_likeness {
    expect named(finding) == ["Other robot 9"]
  } else {
    expect finding.only()?.name == "Googlebot"
  }
}

test "an iPhone or an iPod isn't a Mac" {
  firefox = "Mozilla/5.0 (iPhone; CPU OS 13_3 like Mac OS X) FxiOS/21.0"
  expect clients_in(firefox) == Clients { named: ["Firefox 21.0"] }

  (text, expected) = each(
    (firefox, "iOS 13_3"),
    ("Mozilla/5.0 (iPod touch; CPU OS 13_3 like Mac OS X)", "iOS 13_3"),
    ("Mozilla/5.0 (iPod; U; CPU like Mac OS X; en)", "iOS"),
    ("(iPhone; CPU iPhone OS 17_1 like Mac OS X)", "iOS 17_1"),
  )
  platform = identify(text).platform
  expect named(platform) == [expected] and set_aside(platform) == ["macOS"]

  mac = identify("(Macintosh; Intel Mac OS X 10_15_7)").platform
  expect named(mac) == ["macOS 10_15_7"] and mac.set_aside.is_empty()
}

test "every iOS device is on iOS, however it words the system's version" {
  // A number after the device is its model, and never the system's version.
  device = each("iPhone", "iPod", "iPod touch", "iPad") + each("", " 12", "/12")
  (system, expected) = each(
    ("CPU iPhone OS 9_3", "iOS 9_3"),
    ("CPU OS 9_3", "iOS 9_3"),
    ("CPU iPhone OS", "iOS"),
    ("CPU OS", "iOS"),
    ("CPU", "iOS"),
  )

  text = "Mozilla/5.0 ({device}; U; {system} like Mac OS X; en)"
  platform = identify(each(text, text.lower_ascii())).platform
  expect named(platform) == [expected] and set_aside(platform) == ["macOS"]
}

test "a Mac stays a Mac if a device's name is only part of a word" {
  app = each("iPhoneSync/2", "MyiPod/2", "iPodcast", "iPadKit")
  platform = identify("{app} (Macintosh; Intel Mac OS X 10_15_7)").platform
  expect named(platform) == ["macOS 10_15_7"] and platform.set_aside.is_empty()
}
