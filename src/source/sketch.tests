// Prints tokens briefly, for the tests of each language's reader.
import ./tokens { Token }

pub fn sketch(all: [Token]) -> Text { all.map(token => sketch_one(token)).join(" ") }

fn sketch_one(token: Token) -> Text {
  match token.kind {
    :name(text) | :symbol(text) => text
    :string(pieces) => "«{pieces.map(piece => sketch_piece(piece)).join("")}»"
    :group(bracket, inner) => "{bracket.opener}{sketch(inner)}{bracket.closer}"
    :element(element) => "[{sketch(element.inner)}]"
    :attribute(name, value) => "{name}={sketch(value)}"
    :other => "…"
  }
}

fn sketch_piece(piece: tokens.Piece) -> Text {
  match piece {
    :text(text) => text
    :hole(code) => "‹{sketch(code)}›"
    :markup(_) => "‹›"
  }
}
