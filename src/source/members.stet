// Finds where a method may be defined, which is only among the members of a class or an object.
import ./tokens { Token }

// Takes the code in a pair of braces, and what comes before them.
pub fn mark_methods(edit inner: [Token], before: [Token]) {
  if not opens_object(before) and not opens_class(before) { return }
  for at in 0..inner.size { inner[at].may_name_method = may_start_member(inner[..at]) }
}

// A member may follow a modifier, a decorator, or a field's type that has no semicolon.
fn may_start_member(before: [Token]) -> Bool {
  match before.last()?.kind {
    some(:symbol(symbol)) => symbol is "," | ";" | "*" | "#" | ">" | "void"
    some(:name(word)) => word != "extends"
    else => true
  }
}

// An object stands where a value is expected. `>` and `void` end the type before a function's body.
fn opens_object(before: [Token]) -> Bool {
  match before.last()?.kind else return true {
    :symbol(";" | "=>" | "do" | "else" | ">" | "void") => false
    :symbol(":") => not ends_with_case(before[..before.size - 1])
    :symbol(_) | :name("extends") => true
    else => false
  }
}

fn ends_with_case(code: [Token]) -> Bool {
  code.last_where(token => token.kind is :symbol("case" | "default" | "?" | ":"))?.kind
    is some(:symbol("case" | "default"))
}

// A class's heading may have objects among its types, but no block.
fn opens_class(before: [Token]) -> Bool {
  for at, token in reverse before {
    match token.kind {
      :name("class") => {
        is_property = (at > 0 and before[at - 1].is_dot())
          or before.get(at + 1)?.kind is some(:symbol(":" | ","))
        if not is_property { return true }
      }
      :group(:curly, _) if not opens_object(before[..at]) => return false
      :symbol(";") => return false
      else => {}
    }
  }

  false
}
