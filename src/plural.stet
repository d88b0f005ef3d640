// Recognizes plural variants by their suffixes.

// A key such as item_few or item.few, which a lookup of `stem` may choose by a count.
pub data Variant { stem: Str, form: Str }

pub fn variant_of(key: Str) -> Variant? {
  claim if result is some(variant) {
    key == "{variant.stem}_{variant.form}" or key == "{variant.stem}.{variant.form}"
  }

  // None of Unicode's plural categories is overlooked.
  claim every category in ["zero", "one", "two", "few", "many", "other"] {
    if key.ends_with("_{category}") or key.ends_with(".{category}") { result?.form == category }
  }

  at = try key.bytes.find_last_where(c => c is '_' | '.')
  form = key[at + 1..]
  is_plural = match form {
    "zero" | "one" | "two" | "few" | "many" | "other" => true
    "plural" | "0" | "1" | "2" | "3" | "4" | "5" => key[at] == '_'  // Older i18next writes these.
    else => false
  }

  if is_plural { Variant { stem: key[..at], form } } else { none }
}

// Ordinals, such as place_ordinal_one, belong to the same message as place_one.
pub fn Variant.message(self) -> Str { @stem.trim_suffix("_ordinal") }

// Every real plural has this form, which tells it from keys such as step_one and step_two.
pub fn Variant.is_catch_all(self) -> Bool { @form is "other" | "plural" }

expect variant_of("cart.item_few") == Variant { stem: "cart.item", form: "few" }
expect variant_of("cart.item.other") == Variant { stem: "cart.item", form: "other" }
expect variant_of("place_ordinal_two") is some(variant) and variant.message() == "place"
expect variant_of("someone") is none and variant_of("days.0") is none and variant_of("one") is none
