fn valid(text: Str) -> Pattern { parse(text) else panic("a valid pattern") }

test "a part that's empty, . or .. is refused, but one trailing slash isn't" {
  expect parse(each("", "/", "/a", "a//", "a//b", ".", "./a", "a/.", "../elm/a", "a/../")) is none
  text = each("a", "a/", "a/b/", "...", ".a", "*")
  expect valid(text).text == text
}

test "a star stands for any run of characters within one name" {
  expect valid("src/*.c").matches(each("src/a.c", "src/é b.c", "src/a.c.c"))
  expect not valid("src/*.c").matches(each("src/a.cc", "src/deep/a.c", "a.c", "src", "Src/a.c"))
  expect valid("a*b*b").matches(each("abb", "a-b-b", "abbb"))
  expect not valid("a*b*b").matches(each("ab", "a/b/b"))
}

test "nothing but a star is special" {
  text = each("a?", "[ab]", `a\b`, `a\`, `{a,b}`)
  expect valid(text).matches(text)
  expect not valid(text).matches(each("a", "ab"))
  expect valid(`a\*`).matches(`a\b`)
}

test "a folder's pattern matches the files below it, but for names that begin with a dot" {
  expect valid(each("*", "src", "src/")).matches(each("src/a.c", "src/deep/a.c"))
  expect not valid(each("*", "src/", "*git"))
    .matches(each(".git/HEAD", "src/.DS_Store", "src/.a/b"))
  expect valid(each(".git", ".*")).matches(".git/HEAD")
  expect not valid("*.c").matches(each(".c", ".a.c"))
}

test "a match could lie only in a folder that's on the way to one" {
  expect valid("src/*.c").may_match_within(each("", "src", "src/a.c", "src/a.c/deep"))
  expect not valid("src/*.c").may_match_within(each("build", "src/deep", "src/.a.c"))
  expect not valid("*").matches("")
}

// There are few characters, so that patterns often match.
table Symbol | char: Str {
  a          | "a"
  accent     | "é"
  dot        | "."
  star       | "*"
  slash      | "/"
  query      | "?"
}

fn spelled(symbols: [Symbol]) -> Text { symbols.map(symbol => symbol.char).join("") }

// A slow model, which goes through a pattern and a path a symbol at a time.
fn model(wanted: [Symbol], path: [Symbol], starts_name: Bool) -> Bool {
  if starts_name and path.first() == :dot and wanted.first() != :dot { return false }
  match wanted.first() {
    none => path.is_empty() or (path[0] is :slash and not spelled(path).contains("/."))
    some(:star) => model(wanted[1..], path, false)
      or (path.first() is some(next) and next is not :slash and model(wanted, path[1..], false))
    some(symbol) => path.first() == symbol and model(wanted[1..], path[1..], symbol is :slash)
  }
}

test "matching agrees with a slow model" (drawn: [(Symbol?, Symbol?, Bool); 7]) {
  // The path is made from the pattern, with some symbols changed, added or left out.
  wanted = drawn.filter_map(((symbol, _, _)) => symbol)
  path = drawn.filter_map(((symbol, other, is_kept)) => if is_kept { symbol } else { other })
  if wanted.last() == :slash or path.last() == :slash or parse(spelled(path)) is none { return }
  pattern = parse(spelled(wanted)) else return
  expect pattern.matches(spelled(path)) == model(wanted, path, true)
  if not pattern.matches(spelled(path)) { return }
  for at, symbol in path {
    if symbol is :slash { expect pattern.may_match_within(spelled(path[..at])) }
  }
}
