import test_tabs { css, open_tab }

// What the page saved before there was a fitter, once its six gardens had been won.
const six_winners = [
  `{"open_job":"hall",`,
  `"plans":{"acacia":{"calendar":[{"species":"goat","count":2,"lane":"front"},null,null,null,null,`,
  `null,null,null,null,null,null,null,{"species":"bossy_goat","count":1,"lane":"front"},`,
  `{"species":"goose","count":1,"lane":"front"},{"species":"dog","count":1,"lane":"back"},null,`,
  `null,null,null,null,null,null,null,null,null,null,null,null,null,null],"gates":[]},`,
  `"vicarage":{"calendar":[{"species":"goat","count":2,"lane":"front"},null,null,null,null,null,`,
  `null,null,null,null,null,null,{"species":"bossy_goat","count":1,"lane":"front"},`,
  `{"species":"goose","count":1,"lane":"front"},{"species":"dog","count":1,"lane":"front"},null,`,
  `null,null,null,null,null,null,null,null,null,null,null,null,null,null],"gates":[{"at":{"x":4,`,
  `"y":3},"way":"east"},{"at":{"x":10,"y":3},"way":"west"}]},`,
  `"allotment":{"calendar":[{"species":"goat","count":1,"lane":"back"},null,null,null,null,null,`,
  `null,null,null,null,null,null,null,null,null,null,null,null,null,{"species":"bossy_goat",`,
  `"count":1,"lane":"back"},{"species":"goose","count":1,"lane":"front"},{"species":"dog",`,
  `"count":1,"lane":"front"},null,null,null,null,null,null,null,null],"gates":[{"at":{"x":3,"y":5},`,
  `"way":"south"},{"at":{"x":10,"y":5},"way":"south"}]},`,
  `"privet":{"calendar":[{"species":"goat","count":3,"lane":"back"},null,null,null,null,null,null,`,
  `null,null,null,null,{"species":"bossy_goat","count":1,"lane":"back"},{"species":"goose",`,
  `"count":1,"lane":"back"},{"species":"dog","count":1,"lane":"back"},null,null,null,null,null,`,
  `null,null,null,null,null,null,null,null,null,null,null],"gates":[{"at":{"x":2,"y":6},`,
  `"way":"south"}]},`,
  `"dunbarkin":{"calendar":[{"species":"postie","count":2,"lane":"front"},null,null,`,
  `{"species":"goat","count":2,"lane":"front"},null,null,null,null,null,null,null,null,null,null,`,
  `null,null,null,null,{"species":"bossy_goat","count":1,"lane":"back"},null,{"species":"goose",`,
  `"count":1,"lane":"back"},{"species":"dog","count":1,"lane":"back"},null,null,null,null,null,`,
  `null,null,null],"gates":[{"at":{"x":6,"y":3},"way":"west"},{"at":{"x":6,"y":6},"way":"west"}]},`,
  `"hall":{"calendar":[{"species":"dog","count":1,"lane":"back"},null,null,null,null,null,null,`,
  `null,null,null,null,null,null,null,{"species":"bossy_goat","count":1,"lane":"back"},`,
  `{"species":"goose","count":1,"lane":"front"},{"species":"dog","count":1,"lane":"front"},null,`,
  `null,null,null,null,null,null,null,null,null,null,null,null],"gates":[{"at":{"x":4,"y":3},`,
  `"way":"east"},{"at":{"x":8,"y":5},"way":"north"}]}},`,
  `"rosettes":{"acacia":3,"vicarage":3,"allotment":3,"privet":3,"dunbarkin":3,"hall":3}}`,
]

test "plans that were saved before there was a fitter still win, at the same cost" with test_tabs {
  tab = open_tab("/")
  tab.store(:local, "goats", six_winners.join(""))
  tab.reload()
  for number, total in ["£153", "£154", "£140", "£157", "£227", "£182"] {
    tab.click(css("[role=tab]:nth-child({number + 1})"))
    tab.click("Skip to the bill")
    expect tab.texts(css(".total b")) == [total] and tab.count(css(".prizes .won")) == 3
    tab.click("Back to the plan")
  }
}
