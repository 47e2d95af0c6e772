// A small table of common clients, to copy and extend.
import clientid { Imitation, Rule }

// Other robots say this so that sites will treat them as they do Googlebot.
const like_googlebot: List<Text> = ["like Googlebot", "like Googlebot-*"]

pub const rules: List<Rule> = [
  Rule { kind: :client, name: "Chrome", token: "Chrome" },
  Rule { kind: :client, name: "Chrome", token: "CriOS" },
  Rule { kind: :client, name: "curl", token: "curl" },
  Rule { kind: :client, name: "Edge", token: "Edg" },
  Rule { kind: :client, name: "Edge", token: "EdgA" },
  Rule { kind: :client, name: "Edge", token: "EdgiOS" },
  Rule { kind: :client, name: "Firefox", token: "Firefox" },
  Rule { kind: :client, name: "Firefox", token: "FxiOS" },
  Rule { kind: :client, name: "Googlebot", token: "Googlebot", exceptions: like_googlebot },
  Rule { kind: :client, name: "Googlebot", token: "Googlebot-*", exceptions: like_googlebot },
  Rule { kind: :client, name: "Internet Explorer", token: "MSIE" },
  Rule { kind: :client, name: "Internet Explorer", token: "Trident", version: :from("rv") },
  Rule { kind: :client, name: "Opera", token: "OPR" },
  Rule { kind: :client, name: "Other robot", token: "*bot", exceptions: ["CUBOT"] },
  Rule { kind: :client, name: "Other robot", token: "*crawler" },
  Rule { kind: :client, name: "Other robot", token: "*spider" },
  Rule { kind: :client, name: "Safari", token: "Safari", version: :from("Version") },
  Rule { kind: :client, name: "WebView", token: "Chrome", also: ["wv"] },
  Rule { kind: :engine, name: "Blink", token: "Chrome", at_least: "28" },
  Rule { kind: :engine, name: "Gecko", token: "Gecko", version: :from("rv") },
  Rule { kind: :engine, name: "Trident", token: "Trident" },
  Rule { kind: :engine, name: "WebKit", token: "AppleWebKit" },
  Rule { kind: :platform, name: "Android", token: "Android" },
  Rule { kind: :platform, name: "iOS", token: "iPhone OS" },
  Rule { kind: :platform, name: "iOS", token: "iPad", version: :from("CPU OS") },
  Rule { kind: :platform, name: "iOS", token: "iPhone", version: :from("CPU OS") },
  Rule { kind: :platform, name: "iOS", token: "iPod", version: :from("CPU OS") },
  Rule { kind: :platform, name: "Linux", token: "Linux" },
  Rule { kind: :platform, name: "macOS", token: "Mac OS X" },
  Rule { kind: :platform, name: "Windows NT", token: "Windows NT" },
]

pub const imitations: List<Imitation> = [
  Imitation { kind: :client, name: "Chrome", imitates: "Safari" },
  Imitation { kind: :client, name: "Edge", imitates: "Chrome" },
  Imitation { kind: :client, name: "Firefox", imitates: "Safari" },
  Imitation { kind: :client, name: "Googlebot", imitates: "Other robot" },
  Imitation { kind: :client, name: "Opera", imitates: "Chrome" },
  Imitation { kind: :client, name: "Other robot", imitates: "Chrome" },
  Imitation { kind: :client, name: "Other robot", imitates: "Edge" },
  Imitation { kind: :client, name: "Other robot", imitates: "Firefox" },
  Imitation { kind: :client, name: "Other robot", imitates: "Internet Explorer" },
  Imitation { kind: :client, name: "Other robot", imitates: "Opera" },
  Imitation { kind: :client, name: "Other robot", imitates: "Safari" },
  Imitation { kind: :client, name: "Other robot", imitates: "WebView" },
  Imitation { kind: :client, name: "WebView", imitates: "Chrome" },
  Imitation { kind: :engine, name: "Blink", imitates: "WebKit" },
  Imitation { kind: :engine, name: "Trident", imitates: "Gecko" },
  Imitation { kind: :engine, name: "WebKit", imitates: "Gecko" },
  Imitation { kind: :platform, name: "Android", imitates: "Linux" },
  Imitation { kind: :platform, name: "iOS", imitates: "macOS" },
]

pub const harmless: List<Text> = ["Mozilla", "Mobile", "Build", "Version", "like Gecko"]
