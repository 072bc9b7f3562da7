import ./samples { settlers }

fn borrowed(typed: Str, accent: Int) -> Text {
  borrow(names.parse(typed), settlers(accent, is_head_first: each(false, true))).written()
}

expect borrowed("Goat Hill", 1) == "Godhil"
expect borrowed("Goat Hill", 0) == "Kotahila"
expect borrowed("Kettle Landing", 0) == "Ketelana"
expect borrowed("Upper Goat Hill", 1) == "Ubergodhil"
expect borrowed("Upper Kettle Landing", 1) == "Ketelandin"
expect borrowed("Big Bad Fat Old Red Hen Hill", 1) == "Bigbadhenhil"
expect borrowed("Upper Lower Little", 1) == "Ulolitel"
expect borrowed("Shh", 1) == "Sehe"
