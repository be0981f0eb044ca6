Layer                Attachment           Limit       Aggregate  Reinstatements
FIRST LAYER       USD 5,000,000   USD 5,000,000  USD 15,000,000               2
SECOND LAYER     USD 10,000,000  USD 15,000,000  USD 30,000,000               1
THIRD LAYER   USD 25,500,000.50  USD 25,000,000               ?               0

THIRD LAYER is missing its aggregate
  line 18, column 1: "Annual aggregate" has no amount after it

Gap of USD 500,000.50 between SECOND LAYER and THIRD LAYER
  line 13, column 19: "in excess of" gives attachment USD 10,000,000 for SECOND LAYER
  line 13, column 1: "To pay up to" gives limit USD 15,000,000 for SECOND LAYER
  line 17, column 36: "xs" gives attachment USD 25,500,000.50 for THIRD LAYER

2 findings.
