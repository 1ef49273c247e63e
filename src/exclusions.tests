test "a pattern is a name or a path from the top, with no empty, . or .. step" {
  expect is_pattern(each("a", "*", "...", ".a", " ", "a\\", "[", "/a", "/*", "/a/*/.b", "/..a"))
  expect not is_pattern(each("", "/", "a/b", "*/b", "a/", "/a/", "//a", "/a//b"))
  expect not is_pattern(each(".", "..", "/.", "/..", "./a", "/./a", "/a/../b", "/a/."))
}

test "a name matches whole at any depth, and a path only from the top" {
  expect leaves_out(["hr"], each("hr", "hr/pay", "team/hr", "team/hr/rota"))
  expect not leaves_out(["hr"], each("HR", "hr2", "chr", "h/r"))
  expect leaves_out(["/jobs/*/tmp"], each("jobs/a/tmp", "jobs/.a/tmp/x"))
  expect not leaves_out(["/jobs/*/tmp"], each("jobs/a", "jobs/tmp", "jobs/a/b/tmp", "x/jobs/a/tmp"))
}

test "only a star is special" {
  (pattern, other) = each(("v?", "v1"), ("[ab]", "a"), ("\\a", "a"), ("\{a,b}", "a"), ("a.", "ab"))
  expect leaves_out([pattern], pattern) and not leaves_out([pattern], other)
}

test "the top itself is never left out" { expect not leaves_out(["*", "/*"], "") }

test "many stars don't make a long search" {
  expect not leaves_out(["{"*a".repeat(100)}*b"], "a".repeat(255))
}

// README.md's rule for a pattern, a character at a time.
fn fits(pattern: [Char], text: [Char]) -> Bool {
  first = pattern.first() else return text.is_empty()
  if first != '*' {
    return text.first() == first and fits(pattern[1..], text[1..])
  }

  fits(pattern[1..], text) or (text.first() is some(c) and c != '/' and fits(pattern, text[1..]))
}

fn slowly_leaves_out(pattern: Str, path: Str) -> Bool {
  var from_top = ""
  for name in path.split('/') {
    from_top.add("/{name}")
    compared = if pattern.starts_with("/") { from_top[..] } else { name }
    if fits(pattern.char_list(), compared.char_list()) { return true }
  }

  false
}

fn all_texts(letters: Str, max_size: Int) -> List<Text> {
  if max_size == 0 { return [""] }
  shorter = all_texts(letters, max_size - 1)
  [Text("")] + letters.char_list().flat_map(letter => shorter.map(rest => "{letter}{rest}"))
}

test "every short pattern leaves out the same short paths as a slow model" {
  paths = all_texts("aé/", 5).filter(path => not path.split('/').has(""))
  for text in all_texts("aé*/", 6) {
    pattern = Pattern.of(text) else continue
    for path in paths {
      expect leaves_out([pattern], path) == slowly_leaves_out(pattern, path)
    }
  }
}
