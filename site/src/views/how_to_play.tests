import test_tabs { css, open_tab }

with test_tabs

test "How to play says that the inspector looks in the notebook first" {
  tab = open_tab("/")
  tab.click("How to play")
  expect tab.has_text(css("dialog"), "The inspector looks in your notebook first")
}

test "How to play explains each kind of help" {
  tab = open_tab("/")
  tab.click("How to play")
  for words in ["cards are left", "Suggest an experiment", "Cross out cards", "one star"] {
    expect tab.has_text(css("dialog"), words)
  }
}
