// Finds where a method may be defined, which is only among the members of a class or an object.
import ./tokens { Kind, Token }

// What a source or a pair of brackets holds.
pub type Contents = statements | members | values

// How far a reader has come in such code.
pub type Place { contents: Contents, is_at_start: Bool = true, open_conditionals: Int = 0 }

pub fn Place.new(contents: Contents) -> Place { Place { contents } }

// Among statements, a colon that isn't a conditional's ends a label or a case.
pub fn Place.pass(edit self, kind: Kind) {
  @is_at_start = false
  match kind {
    :symbol("?") => @open_conditionals += 1
    :symbol(":") if @open_conditionals > 0 => @open_conditionals -= 1
    :symbol(":" | ";") => self = Place(@contents)
    else => {}
  }
}

// What a pair of braces holds if it opens here.
pub fn Place.in_braces(self, before: [Token]) -> Contents {
  if @contents == :statements and @is_at_start { return :statements }
  if opens_object(before) or opens_class(before) { :members } else { :statements }
}

pub fn mark_methods(edit inner: [Token]) {
  for at in 0..inner.size { inner[at].may_name_method = may_start_member(inner[..at]) }
}

// A member may follow a modifier, a decorator, or a field's type that has no semicolon.
fn may_start_member(before: [Token]) -> Bool {
  match before.last()?.kind {
    some(:symbol(symbol)) => symbol is "," | ";" | "*" | "#" | ">" | "void"
    some(:name(word)) => word != "extends"
    else => true
  }
}

// An object stands where a value is expected. `>` and `void` end the type before a function's body.
fn opens_object(before: [Token]) -> Bool {
  match before.last()?.kind else return true {
    :symbol(";" | "=>" | "do" | "else" | ">" | "void") => false
    :symbol(_) | :name("extends") => true
    else => false
  }
}

// A class's heading may have objects among its types, but no block.
fn opens_class(before: [Token]) -> Bool {
  for at, token in reverse before {
    match token.kind {
      :name("class") => {
        is_property = (at > 0 and before[at - 1].is_dot())
          or before.get(at + 1)?.kind is some(:symbol(":" | ","))
        if not is_property { return true }
      }
      :group(:curly, _) if not opens_object(before[..at]) => return false
      :symbol(";") => return false
      else => {}
    }
  }

  false
}
