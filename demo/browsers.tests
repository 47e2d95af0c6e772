import clientid { Kind, Table }

fn summary(text: Str, plus_is_space: Bool = false) -> Text {
  report = Table(rules, imitations).identify(text, plus_is_space)
  expect Table(rules.reversed(), imitations.reversed()).identify(text, plus_is_space) == report

  var kinds = List<Text>()
  for kind in Kind.all {
    names = report.of(kind).best.map(identity => {
      if identity.version is some(version) { "{identity.name} {version}" } else { identity.name }
    })

    kinds.push(names.join(" or "))
  }

  kinds.join(", ")
}

const webkit = "AppleWebKit/537.36 (KHTML, like Gecko)"
const apple = "AppleWebKit/605.1.15 (KHTML, like Gecko)"
const windows = "Mozilla/5.0 (Windows NT 10.0; Win64; x64)"

test "real clients are told from those that they imitate" {
  (text, expected) = each(
    (
      "{windows} {webkit} Chrome/120.0.0.0 Safari/537.36",
      "Chrome 120.0.0.0, Blink 120.0.0.0, Windows NT 10.0",
    ),
    (
      "{windows} {webkit} Chrome/120.0.0.0 Safari/537.36 Edg/120.0.2210.91",
      "Edge 120.0.2210.91, Blink 120.0.0.0, Windows NT 10.0",
    ),
    (
      "{windows} AppleWebKit/534.13 (KHTML, like Gecko) Chrome/9.0.597.98 Safari/534.13",
      "Chrome 9.0.597.98, WebKit 534.13, Windows NT 10.0",
    ),
    (
      "Mozilla/5.0 (Macintosh; Intel Mac OS X 10_15_7) {apple} Version/17.1 Safari/605.1.15",
      "Safari 17.1, WebKit 605.1.15, macOS 10_15_7",
    ),
    (
      "Mozilla/5.0 (iPhone; CPU iPhone OS 17_1 like Mac OS X) {apple} "
        + "CriOS/120.0.6099.119 Mobile/15E148 Safari/604.1",
      "Chrome 120.0.6099.119, WebKit 605.1.15, iOS 17_1",
    ),
    (
      "Mozilla/5.0 (iPad; CPU OS 12_2 like Mac OS X) {apple} Mobile/15E148",
      ", WebKit 605.1.15, iOS 12_2",
    ),
    (
      "Mozilla/5.0 (Linux; Android 11; moto g(9) play Build/RPXS31; wv) {webkit} "
        + "Version/4.0 Chrome/119.0 Mobile Safari/537.36 [FB_IAB/FB4A;FBAV/442.0;]",
      "WebView 119.0, Blink 119.0, Android 11",
    ),
    (
      "Mozilla/5.0 (X11; Ubuntu; Linux x86_64; rv:109.0) Gecko/20100101 Firefox/115.0",
      "Firefox 115.0, Gecko 109.0, Linux",
    ),
    (
      "Mozilla/5.0 (Windows NT 6.1; WOW64; Trident/7.0; rv:11.0) like Gecko",
      "Internet Explorer 11.0, Trident 7.0, Windows NT 6.1",
    ),
    (
      "Mozilla/4.0 (compatible; MSIE 8.0; Windows NT 5.1; Trident/4.0; .NET CLR 2.0.50727)",
      "Internet Explorer 8.0, Trident 4.0, Windows NT 5.1",
    ),
    (
      "Mozilla/5.0 AppleWebKit/537.36 (KHTML, like Gecko; compatible; Googlebot/2.1; "
        + "+http://example.com/bot.html) Chrome/120.0 Safari/537.36",
      "Googlebot 2.1, Blink 120.0, ",
    ),
    ("curl/8.5.0-DEV", "curl 8.5.0-DEV, , "),
  )

  expect summary(text) == expected
  expect summary(text.replace(each("(", ")"), " ")) == expected
  expect summary(text.replace(" ", "+"), plus_is_space: true) == expected
}

const android = "Mozilla/5.0 (Linux; Android 10; K)"
const iphone = "Mozilla/5.0 (iPhone; CPU iPhone OS 17_2 like Mac OS X)"

test "Edge and Firefox on phones win over the browsers that they imitate" {
  (text, expected, set_aside) = each(
    (
      "{android} {webkit} Chrome/120.0.0.0 Mobile Safari/537.36 EdgA/120.0.2210.115",
      "Edge 120.0.2210.115, Blink 120.0.0.0, Android 10",
      "Chrome, Safari",
    ),
    (
      "{iphone} {apple} FxiOS/121.0 Mobile/15E148 Safari/605.1.15",
      "Firefox 121.0, WebKit 605.1.15, iOS 17_2",
      "Safari",
    ),
    (
      "{iphone} {apple} EdgiOS/120.0.2210.126 Version/17.0 Mobile/15E148 Safari/604.1",
      "Edge 120.0.2210.126, WebKit 605.1.15, iOS 17_2",
      "Safari",
    ),
  )

  expect summary(text) == expected
  client = Table(rules, imitations).identify(text).client
  expect client.set_aside.map(entry => entry.identity.name).join(", ") == set_aside
}

type Browser = chrome | edge | firefox
type Device = desktop | android_phone | iphone | ipad

// What each browser sends from each device. A new case of either type needs its rows here.
fn user_agent(browser: Browser, device: Device, version: Str) -> Text {
  ios = if device == :ipad { "Mozilla/5.0 (iPad; CPU OS 17_2 like Mac OS X)" } else { iphone }
  match (browser, device) {
    (:chrome, :desktop) => "{windows} {webkit} Chrome/{version} Safari/537.36"
    (:chrome, :android_phone) => "{android} {webkit} Chrome/{version} Mobile Safari/537.36"
    (:chrome, :iphone | :ipad) => "{ios} {apple} CriOS/{version} Mobile/15E148 Safari/604.1"
    (:edge, :desktop) => "{windows} {webkit} Chrome/120.0 Safari/537.36 Edg/{version}"
    (:edge, :android_phone) => "{android} {webkit} Chrome/120.0 Mobile Safari/537.36 EdgA/{version}"
    (:edge, :iphone | :ipad) =>
      "{ios} {apple} EdgiOS/{version} Version/17.0 Mobile/15E148 Safari/604.1"
    (:firefox, :desktop) =>
      "Mozilla/5.0 (X11; Linux x86_64; rv:109.0) Gecko/20100101 Firefox/{version}"
    (:firefox, :android_phone) =>
      "Mozilla/5.0 (Android 14; Mobile; rv:109.0) Gecko/109.0 Firefox/{version}"
    (:firefox, :iphone | :ipad) => "{ios} {apple} FxiOS/{version} Mobile/15E148 Safari/605.1.15"
  }
}

test "a browser is named alone, with its own version, on every device" {
  browser = each(Browser.all)
  version = each("99.1", "121.0.3")
  text = user_agent(browser, each(Device.all), version)
  expect summary(text).cut(',').0.lower_ascii() == "{browser} {version}"
}

test "two imitators of Chrome are reported together" {
  expect summary("Chrome/120 Safari/537 OPR/106 Edg/120") == "Edge 120 or Opera 106, Blink 120, "
}

// The clients that are named, those that are set aside, and the unexplained products.
fn clients(text: Str) -> (Text, Text, Text) {
  report = Table(rules, imitations).with_harmless(harmless).identify(text)
  (
    summary(text).cut(',').0,
    report.client.set_aside.map(entry => entry.identity.name).join(", "),
    report.unexplained.map(token => token.text).join(", "),
  )
}

test "a robot that the table doesn't list is caught, and Googlebot wins over that" {
  bingbot = "Mozilla/5.0 AppleWebKit/537.36 (KHTML, like Gecko; compatible; bingbot/2.0; "
    + "+http://www.bing.com/bingbot.htm) Chrome/116.0 Safari/537.36"
  expect clients(bingbot) == ("Other robot 2.0", "Chrome, Safari", "")
  expect clients("Mozilla/5.0 (compatible; Googlebot/2.1; +http://www.google.com/bot.html)")
    == ("Googlebot 2.1", "Other robot", "")
  expect clients("Googlebot-Image/1.0") == ("Googlebot 1.0", "", "")
}

test "a robot wins over every browser" {
  (robot, name) = each(
    ("YandexBot/3", "Other robot 3"),
    ("Baiduspider/3", "Other robot 3"),
    ("SiteCrawler/3", "Other robot 3"),
    ("Googlebot/3", "Googlebot 3"),
    ("Googlebot-News/3", "Googlebot 3"),
  )
  browser = each("Chrome", "Edg", "Firefox", "MSIE", "OPR", "Safari", "(wv) Chrome")
  expect clients("{browser}/9 (compatible; {robot})").0 == name
}

test "a CUBOT phone isn't a robot, though a spider may claim to be one" {
  phone = "Mozilla/5.0 (Linux; Android 9; CUBOT X19 Build/PPR1) {webkit} "
    + "Chrome/120.0 Mobile Safari/537.36"
  expect clients(phone) == ("Chrome 120.0", "Safari", "")
  expect clients("{phone} Bytespider/1") == ("Other robot 1", "Chrome, Safari", "")
  expect clients("{phone} bingbot/2") == ("Chrome 120.0", "Safari", "bingbot/2")
}

test "a browser that the table doesn't list is left over" {
  samsung = "Mozilla/5.0 (Linux; Android 13; SM-S918B) {webkit} SamsungBrowser/23.0 "
    + "Chrome/115.0 Mobile Safari/537.36 [FBAV/445.0;]"
  expect clients(samsung) == ("Chrome 115.0", "Safari", "SamsungBrowser/23.0, FBAV/445.0")
  expect clients("{windows} {webkit} HeadlessChrome/120.0 Safari/537.36")
    == ("Safari", "", "HeadlessChrome/120.0")
}

test "nothing is left over of a browser that the table lists" {
  expect clients(user_agent(each(Browser.all), each(Device.all), "121.0")).2 == ""
}

test "a robot that says it's like Googlebot isn't Googlebot" {
  expect clients("Mozilla/5.0 (compatible; Feedbot/1.0; like Googlebot)")
    == ("Other robot 1.0", "", "")
  expect clients("Zed/1 (LIKE Googlebot-Image/1.0)") == ("", "", "Zed/1, Googlebot-Image/1.0")

  real = "Mozilla/5.0 AppleWebKit/537.36 (KHTML, like Gecko; compatible; Googlebot/2.1) "
    + "Chrome/120.0 Safari/537.36"
  expect clients(real) == ("Googlebot 2.1", "Chrome, Other robot, Safari", "")
}

// The names come from the table, so a rule that's added for Googlebot is held to this too.
test "each of Googlebot's names is Googlebot, unless the string says that it's only like it" {
  rule = each(rules.filter(listed => listed.name == "Googlebot"))
  name = rule.token.replace("*", "News") + each("", "/2.1", " 2.1")
  (lead, is_likeness) = each(
    ("", false),
    ("like Gecko; ", false),
    ("like; ", false),
    ("unlike ", false),
    ("like ", true),
    ("compatible; LIKE  ", true),
    ("Googlebot; Googlebot-Image; like ", true),
  )

  text = each("Feedbot/9 ({lead}{name})", "{lead}{name} Feedbot/9")
  expect clients(text).0.starts_with(if is_likeness { "Other robot 9" } else { "Googlebot" })
}

// The platforms that are named, and those that are set aside.
fn platforms(text: Str) -> (Text, Text) {
  finding = Table(rules, imitations).identify(text).platform
  (
    summary(text).cut_last(',').1?.trim() else panic("a summary has three parts"),
    finding.set_aside.map(entry => entry.identity.name).join(", "),
  )
}

test "an iPhone or an iPod isn't a Mac" {
  firefox = "Mozilla/5.0 (iPhone; CPU OS 13_3 like Mac OS X) FxiOS/21.0"
  expect clients(firefox) == ("Firefox 21.0", "", "")
  expect platforms(firefox) == ("iOS 13_3", "macOS")
  expect platforms("Mozilla/5.0 (iPod touch; CPU OS 13_3 like Mac OS X)") == ("iOS 13_3", "macOS")
  expect platforms("Mozilla/5.0 (iPod; U; CPU like Mac OS X; en)") == ("iOS", "macOS")
  expect platforms("(iPhone; CPU iPhone OS 17_1 like Mac OS X)") == ("iOS 17_1", "macOS")
  expect platforms("(Macintosh; Intel Mac OS X 10_15_7)") == ("macOS 10_15_7", "")
}

test "every iOS device is on iOS, however it words the system's version" {
  // A number after the device is its model, and never the system's version.
  device = each("iPhone", "iPod", "iPod touch", "iPad") + each("", " 12", "/12")
  (system, expected) = each(
    ("CPU iPhone OS 9_3", "iOS 9_3"),
    ("CPU OS 9_3", "iOS 9_3"),
    ("CPU iPhone OS", "iOS"),
    ("CPU OS", "iOS"),
    ("CPU", "iOS"),
  )

  text = "Mozilla/5.0 ({device}; U; {system} like Mac OS X; en)"
  expect platforms(each(text, text.lower_ascii())) == (expected, "macOS")
}

test "a Mac stays a Mac if a device's name is only part of a word" {
  app = each("iPhoneSync/2", "MyiPod/2", "iPodcast", "iPadKit")
  expect platforms("{app} (Macintosh; Intel Mac OS X 10_15_7)") == ("macOS 10_15_7", "")
}
