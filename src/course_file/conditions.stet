// Reads one alternative of a condition, such as `shows "Saved" and not field "Unit" is ""`. Other
// lines quote their text in the same way.
import /src/condition { Clause, Test }

pub table BadCondition | message: Str {
  open_quote           | "a quotation mark isn't closed"
  no_test              | "expected shows, highlights, cursor beside or field, with text in quotes"
  not_quoted           | "expected text in quotes"
  blank_phrase         | "the text to look for is blank"
}

type Token = word(Text) | quoted(Text)

pub fn parse(text: Str) -> List<Clause> {
  var clauses = List<Clause>()
  all_tokens = tokens(text)
  for part in all_tokens.split_where(token => token == :word("and")) {
    is_negated = part.first() == :word("not")
    clauses.push(Clause { test: parse_test(if is_negated { part[1..] } else { part }), is_negated })
  }

  clauses
}

// Reads a line such as `"Street" "City"`.
pub fn parse_phrases(text: Str) -> List<Text> {
  var phrases = List<Text>()
  for token in tokens(text) {
    :quoted(inside) = token else fail BadCondition.not_quoted
    phrases.push(phrase(inside))
  }

  phrases
}

fn parse_test(part: [Token]) -> Test {
  match part {
    [:word("shows"), :quoted(text)] => :shows(phrase(text))
    [:word("highlights"), :quoted(text)] => :highlights(phrase(text))
    [:word("cursor"), :word("beside"), :quoted(text)] => :cursor_beside(phrase(text))
    [:word("field"), :quoted(label), :word("is"), :quoted(value)] =>
      :field_is(phrase(label), value.trim())
    [:word("field"), :quoted(label), :word("has"), :quoted(text)] =>
      :field_has(phrase(label), phrase(text))
    else => fail BadCondition.no_test
  }
}

fn phrase(text: Str) -> Text {
  if text.is_blank() { fail BadCondition.blank_phrase }
  text.trim()
}

// Text may be in either kind of quotation mark, so that it can contain the other.
fn tokens(text: Str) -> List<Token> {
  var found = List<Token>(), rest = text.trim()
  while not rest.is_empty() {
    if rest[0] is '"' | '\'' {
      (inside, after) = if rest[0] == '"' { rest[1..].cut('"') } else { rest[1..].cut('\'') }
      found.push(:quoted(inside))
      rest = (after else fail BadCondition.open_quote).trim_start()
    } else {
      word = rest.words().first() else panic("the rest isn't blank")
      found.push(:word(word))
      rest = rest[word.size..].trim_start()
    }
  }

  found
}

expect parse(`shows "a and b" and not field 'Say "x"' is ""`) == [
  Clause { test: :shows("a and b") },
  Clause { test: :field_is(`Say "x"`, ""), is_negated: true },
]

expect parse(`highlights "Find" and cursor beside "Né" and field "Unit" has "B"`) == [
  Clause { test: :highlights("Find") },
  Clause { test: :cursor_beside("Né") },
  Clause { test: :field_has("Unit", "B") },
]

test "a condition that's incomplete is refused" {
  expect parse(each("", "shows Saved", `shows "a" and`, "not", `shows "a" "b"`)) fails :no_test
  expect parse(`shows "Saved`) fails :open_quote
  expect parse(`shows " "`) fails :blank_phrase
}

test "any text can be quoted, and nothing after it causes a panic" (text: Text) {
  _ = parse("shows {text}") catch _ { [] }
  inside = "<{text.replace("'", "")}>"
  expect parse("shows '{inside}'") == [Clause { test: :shows(inside) }]
}
