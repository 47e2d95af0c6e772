#!/bin/sh
# Runs the built demo on README.md's example, two phones and two robots, a log, control characters,
# odd line ends and wrong arguments, and then on hostile strings of about a megabyte.
set -eu

work=$(mktemp -d)
trap 'rm -r "$work"' EXIT
stet build demo/main.stet -o "$work/demo"

echo 'Mozilla/5.0 (Linux; Android 13) AppleWebKit/537.36 Chrome/120.0 Safari/537.36 OPR/79.2' |
  "$work/demo" >"$work/output"
diff - "$work/output" <<'END'
client: Opera 79.2 [OPR/79.2]
  not Chrome 120.0 [Chrome/120.0], imitated by Opera
  not Safari [Safari/537.36], imitated by Chrome, Opera
engine: Blink 120.0 [Chrome/120.0]
  not WebKit 537.36 [AppleWebKit/537.36], imitated by Blink
platform: Android 13 [Android 13]
  not Linux [Linux], imitated by Android

END

webkit='AppleWebKit/537.36 (KHTML, like Gecko)'
"$work/demo" >"$work/output" <<END
Mozilla/5.0 (Linux; Android 9; CUBOT X19 Build/PPR1) $webkit Chrome/120.0 Mobile Safari/537.36
Mozilla/5.0 (Linux; Android 13; SM-S918B) $webkit SamsungBrowser/23.0 Chrome/115.0 Mobile \
Safari/537.36 [FBAV/445.0;]
END
diff - "$work/output" <<'END'
client: Chrome 120.0 [Chrome/120.0]
  not Safari [Safari/537.36], imitated by Chrome
engine: Blink 120.0 [Chrome/120.0]
  not Gecko [Gecko], imitated by Blink, WebKit
  not WebKit 537.36 [AppleWebKit/537.36], imitated by Blink
platform: Android 9 [Android 9]
  not Linux [Linux], imitated by Android

client: Chrome 115.0 [Chrome/115.0]
  not Safari [Safari/537.36], imitated by Chrome
engine: Blink 115.0 [Chrome/115.0]
  not Gecko [Gecko], imitated by Blink, WebKit
  not WebKit 537.36 [AppleWebKit/537.36], imitated by Blink
platform: Android 13 [Android 13]
  not Linux [Linux], imitated by Android
unexplained: SamsungBrowser/23.0, FBAV/445.0

END

"$work/demo" >"$work/output" <<'END'
curl/8.5 (compatible; Feedbot/1.0)
Feedbot/1.0 (like Googlebot/2.1)
END
diff - "$work/output" <<'END'
client: Other robot 1.0 [Feedbot/1.0] or curl 8.5 [curl/8.5]
engine: unknown
platform: unknown

client: Other robot 2.1 [Feedbot/1.0 Googlebot/2.1]
engine: unknown
platform: unknown

END

cat >"$work/log" <<'END'
Mozilla/5.0+(X11;+Linux+x86_64)+AppleWebKit/537.36+(KHTML,+like+Gecko)+Chrome/120.0+Safari/537.36
Mozilla/5.0+(compatible;+Googlebot/2.1;++http://www.google.com/bot.html)
END
"$work/demo" --plus <"$work/log" >"$work/output"
diff - "$work/output" <<'END'
client: Chrome 120.0 [Chrome/120.0]
  not Safari [Safari/537.36], imitated by Chrome
engine: Blink 120.0 [Chrome/120.0]
  not Gecko [Gecko], imitated by Blink, WebKit
  not WebKit 537.36 [AppleWebKit/537.36], imitated by Blink
platform: Linux [Linux]

client: Googlebot 2.1 [Googlebot/2.1]
  not Other robot 2.1 [Googlebot/2.1], imitated by Googlebot
engine: unknown
platform: unknown

END

"$work/demo" <"$work/log" >"$work/output"
diff - "$work/output" <<'END'
client: unknown
engine: unknown
platform: unknown
unexplained: +AppleWebKit/537.36+, +Chrome/120.0+Safari/537.36

client: Other robot 2.1 [+Googlebot/2.1]
engine: unknown
platform: unknown

END

printf '(Android\r\03313)\ncurl/8\302\233\nZed/1\177\nZéd/1\n' | "$work/demo" >"$work/output"
diff - "$work/output" <<'END'
client: unknown
engine: unknown
platform: Android 13 [Android\x0d\x1b13]

client: curl 8\x9b [curl/8\x9b]
engine: unknown
platform: unknown

client: unknown
engine: unknown
platform: unknown
unexplained: Zed/1\x7f

client: unknown
engine: unknown
platform: unknown
unexplained: Zéd/1

END

printf 'curl/8\r\n\ncurl/9' | "$work/demo" >"$work/output"
diff - "$work/output" <<'END'
client: curl 8 [curl/8]
engine: unknown
platform: unknown

client: unknown
engine: unknown
platform: unknown

client: curl 9 [curl/9]
engine: unknown
platform: unknown

END

# With no input it prints nothing, and `set -e` checks that its status is 0.
"$work/demo" </dev/null >"$work/output"
test ! -s "$work/output"

# The demo shares its input with `cat`, which gets all that it didn't read.
is_refused() {
  status=0
  { "$work/demo" "$@" >"$work/output" 2>"$work/error" || status=$?; cat >"$work/unread"; } <"$work/log"
  test "$status" = 2
  test ! -s "$work/output"
  echo 'usage: demo [--plus] < strings' | diff - "$work/error"
  diff "$work/log" "$work/unread"
}

is_refused --pluss
is_refused --help
is_refused ''
is_refused "$(printf '\377')"
is_refused --plus log.txt
is_refused --plus --plus

repeat() { yes "$1" | head -n "$2" | tr -d '\n'; }

# Work that grew with the square of the string's size would overrun the time limit.
edge_still_wins() {
  { cat; echo ' Edg/10'; } | timeout 30 "$work/demo" "$@" >"$work/output"
  test "$(head -n 1 "$work/output")" = 'client: Edge 10 [Edg/10]'
}

repeat '(' 1000000 | edge_still_wins
{ repeat '(a' 300000; repeat ')' 400000; } | edge_still_wins
repeat 'Mac OS ' 150000 | edge_still_wins
repeat 'Chrome/99 Safari Version/1 ' 40000 | edge_still_wins
seq -f 'name%g' 100000 | tr '\n' ' ' | edge_still_wins
{ printf 'Chrome/1'; repeat '.0' 300000; printf '.1'; repeat ' Chrome/1' 100000; } | edge_still_wins
{ printf 'Chrome/'; repeat 9 1000000; } | edge_still_wins
{ printf 'x'; repeat 'bo' 500000; } | edge_still_wins
{ seq -f 'x%gbot' 100000 | tr '\n' ' '; printf 'CUBOT'; } | edge_still_wins
printf '\377\000(\300' | edge_still_wins
repeat '+' 1000000 | edge_still_wins --plus
repeat 'Mac+OS+' 150000 | edge_still_wins --plus
repeat 'Chrome+99+Safari+Version/1+' 40000 | edge_still_wins --plus
printf '\377+1+\000(+\300+' | edge_still_wins --plus

# Each of these names is different, and a star matches them all.
seq -f 'x%gbot/1' 100000 | tr '\n' ' ' | timeout 30 "$work/demo" >"$work/output"
test "$(head -c 37 "$work/output")" = 'client: Other robot 1 [x1bot/1 x2bot/'
