expect fold("Annual \t AGGREGATE\r\n  Limit").text == "annual aggregate limit"
expect fold("Sub-Limit\u{a0}Reinsurer’s").text == "sub limit reinsurer's"
expect fold("aggregate\n \nlimit").text == "aggregate\nlimit"
expect fold("É  b") == Folded { text: "é b", offsets: [0, 0, 2, 4, 5] }
expect fold("") == Folded { text: "", offsets: [0] }
