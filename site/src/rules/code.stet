// A case's network reference, a notice's number or a reason's code.
import unicode

// `written` is how it's shown. Two codes are the same if their keys are, whatever their capitals.
pub type Code { pub readonly written: Text, pub readonly key: Text }
  claim not @written.is_empty() and unicode.trim(@written) == @written
  claim @key == unicode.name_key(@written)

// Returns none if the text is blank.
pub fn Code.read(text: Str) -> Code? {
  written = unicode.trim(text)
  if written.is_empty() { return none }
  Code { written, key: unicode.name_key(written) }
}

pub Code is StandIn {
  fn stand_in(self) -> Text { copy @written }

  fn from_stand_in(take text: Text) -> Code? { Code.read(text) }
}

expect Code.read(" É-5\u{a0}")?.written == "É-5"
expect Code.read(" É-5 ")?.key == Code.read("é-5")?.key
expect Code.read(" ") is none
