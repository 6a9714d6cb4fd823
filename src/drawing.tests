import ./examples { view }

fn is_stage(earlier: Str, seen: Str, next: Str, scrolled: Int = 0) -> Bool {
  was_half_drawn(view(earlier).screen, view(seen).screen, view(next).screen, scrolled)
}

test "a screen that's only added to was half drawn" {
  expect is_stage("Menu", each("", "| Form 7", "| Form 7  |", "|         |\nOK"), "| Form 71 |\nOK")
}

test "a screen that stopped inside a row, on its way down the old one, was half drawn" {
  seen = each("Form 7", "Form 7 all", "Foarch all", "Form 71  l")
  expect is_stage("Search all\nName", "{seen}\nName", "Form 71\nCity")
  expect is_stage("a\nb", "b\nForm 7", "Form 71\n>", scrolled: 1)
}

test "a screen that showed anything of its own was whole" {
  expect not is_stage("Form", "Form\nSaved", each("Form", "Menu", "Form 7\nSaving"))
  expect not is_stage("City: Piquax", "City: Piqua", each("Menu", ""))
  expect not is_stage("a\nb", "Saved\nForm 7", "Form 71\n>", scrolled: 1)
  plain = Screen { rows: ["Save"] }
  expect not was_half_drawn(plain, Screen { ..plain, highlights: ["Save"] }, plain)
}

test "a message beside the old screen was whole, even if it stays for the next" {
  expect not is_stage("\nForm", "Saved\nForm", "Saved\nMenu")
  expect not is_stage("Form", "Form\nSaved", each("Menu\nSaved", "Menu\nSaved at 9:00"))
  expect not is_stage("Form", "Form\nSaved", "Saved\nMenu", scrolled: 1)
}
