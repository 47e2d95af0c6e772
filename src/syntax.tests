// Writes each token as "name" or "name=version".
fn outline(tokens: [Token]) -> Text {
  tokens
    .map(token => if token.version is some(version) {
      "{token.name}={version}"
    } else {
      token.name
    })
    .join(" ")
}

test "a browser's string has products, and comments that follow them" {
  agent =
    parse("Mozilla/5.0 (Windows NT 10.0; Win64) AppleWebKit/537.36 (KHTML, like Gecko) Edg/120")
  expect outline(agent.products()) == "Mozilla=5.0 AppleWebKit=537.36 Edg=120"
  expect agent.comments.map(comment => comment.remarks.join("|"))
    == ["Windows NT 10.0|Win64", "KHTML|like Gecko"]
  expect agent.comments.map(comment => comment.product) == [0, 4]
  expect agent.tokens[2] == Token {
    text: "NT 10.0",
    start: 21,
    name: "NT",
    version: Version("10"),
    comment: 0,
    continues_phrase: true,
  }
}

test "comments nest" {
  agent = parse("App/1 (a (b (c)) d; (e)) Other")
  expect agent.comments.map(comment => comment.text) == ["a (b (c)) d; (e)", "b (c)", "c", "e"]
  expect agent.comments.map(comment => comment.parent) == [none, 0, 1, 0]
  expect agent.comments.all(comment => comment.is_closed and comment.product == 0)
  expect agent.comments[0].remarks == ["a", "d"]
  expect agent.tokens.map(token => token.comment) == [none, 0, 1, 2, 0, 3, none]
}

test "a comment that isn't closed runs to the end" {
  agent = parse("Mozilla/5.0 (Linux; AppleWebKit/537 (KHTML) Chrome/9")
  expect agent.comments.map(comment => comment.is_closed) == [false, true]
  expect agent.comments[0].text == "Linux; AppleWebKit/537 (KHTML) Chrome/9"
  expect outline(agent.tokens) == "Mozilla=5.0 Linux AppleWebKit=537 KHTML Chrome=9"
}

test "a bracket that closes nothing only separates" {
  agent = parse("Mozilla/5.0 X11; Linux)Firefox/9))")
  expect agent.comments.is_empty()
  expect outline(agent.products()) == "Mozilla=5.0 X11 Linux Firefox=9"
}

test "a comment may be empty, and come before any product" {
  expect parse("()App").comments
    == [Comment { text: "", start: 1, remarks: [], parent: none, product: none, is_closed: true }]
}

test "an escaped bracket neither opens nor closes" {
  agent = parse(`App (sad :\( happy :\) dir\\) Next`)
  expect agent.comments.map(comment => comment.text) == [`sad :\( happy :\) dir\\`]
  expect outline(agent.products()) == "App Next"
}

test "versions are written in odd ways" {
  (text, expected) = each(
    ("", ""),
    (" ;\t, ", ""),
    ("App/", "App"),
    ("App/ 1.2", "App=1.2"),
    ("App/nightly", "App=nightly"),
    ("Opera Mini/5.1/28.2725", "Opera Mini=5.1/28.2725"),
    ("(rv:109.0; rv: 11; mailto:a@example.com)", "rv=109.0 rv=11 mailto:a@example.com"),
    ("(Mac OS X 10_15_7; MSIE 7.0b; Bot v2.1)", "Mac OS X=10_15_7 MSIE=7.0b Bot=v2.1"),
    ("(Bot V2.1; Bot V; Bot vista; Bot vv2; Bot v.2)", "Bot=V2.1 Bot V Bot vista Bot vv2 Bot v.2"),
    ("(Build: new; a:b:1; :1; rv:1/2)", "Build new a:b:1 :1 rv:1=2"),
    ("(Android; 13; Phone 420dpi)", "Android 13 Phone 420dpi"),
    ("(PlayStation 5/2.26) App/1 2", "PlayStation 5=2.26 App=1 2"),
    ("(+http://example.com:80/bot) /1.0", "+http://example.com:80/bot /1.0"),
    ("\"App/1 [FBAN/FBIOS;FBAV/440.0]\"", "App=1 FBAN=FBIOS FBAV=440.0"),
    ("微信/8.0β (Büro 2)\\", "微信=8.0β Büro=2 \\"),
  )

  expect outline(parse(text).tokens) == expected
}

test "nesting has no limit" {
  agent = parse("(".repeat(100_000) + "Deep/1")
  expect agent.comments.size == 100_000
  expect agent.tokens.map(token => token.comment) == [99_999]
}

table Piece | text: Str {
  open      | "("
  close     | ")"
  space     | " "
  semicolon | ";"
  slash     | "/"
  letter    | "é"
  digit     | "1"
}

test "comments agree with a count of the brackets" (pieces: List<Piece>) {
  text = pieces.map(piece => piece.text).join("")
  agent = parse(text)
  expect agent.comments.size == text.count("(")
  for comment in agent.comments {
    close = closing_bracket(text, comment.start)
    expect text[comment.start - 1] == '('
    expect comment.text == text[comment.start..(close else text.size)]
    expect comment.is_closed == (close is not none)
    expect comment.parent == innermost_comment(agent, comment.start - 1)
    expect comment.product == agent.tokens.find_last_where(
      token => token.comment is none and token.start < comment.start
    )
  }

  for token in agent.tokens {
    expect token.comment == innermost_comment(agent, token.start)
  }
}

fn closing_bracket(text: Str, start: Size) -> Int? {
  var depth = 1
  for at in start..text.size {
    if text[at] == '(' { depth += 1 }
    if text[at] == ')' { depth -= 1 }
    if depth == 0 { return at }
  }

  none
}

fn innermost_comment(agent: UserAgent, at: Int) -> Int? {
  agent.comments.find_last_where(comment => comment.start <= at < comment.start + comment.text.size)
}
