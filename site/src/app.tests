import test_tabs { BrowserTab, css, open_tab, wait }

with test_tabs

// Where the child is drawn, in units along the creek. The transform begins "translate(X Y)".
pub fn child_spot(tab: BrowserTab) -> F64 {
  transform = tab.attribute(css(".child"), "transform") else panic("the child has no transform")
  (x, _) = transform.replace("translate(", "").cut(' ')
  (x.to_float() else panic("the transform has another form")) / 50.0
}

test "the first creek is drawn with its stones and its gaps" {
  tab = open_tab("/")
  expect tab.count(css(".stone")) == 4
  expect [1, 3, 5, 7].all(spot => tab.count(css(".stone[data-spot='{spot}']")) == 1)
  expect tab.texts(css(".gap text")) == ["2", "2", "2", "2", "2"]
}

test "the child waits on the bank until a late press" {
  tab = open_tab("/")
  wait(4400ms)
  expect child_spot(tab) == -4.0
  tab.press("space")
  wait(1300ms)
  expect child_spot(tab) == -3.0
}
