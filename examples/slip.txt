PROPERTY CATASTROPHE EXCESS OF LOSS REINSURANCE

Reinsured: Harbour Mutual Insurance Company
Period:    Losses occurring during the 12 months from 1 January 2027

FIRST LAYER
Limit:                  USD 5,000,000 each and every loss
Retention:              USD 5,000,000
Annual aggregate limit: USD 15,000,000
Reinstatements:         2 at 100% additional premium

SECOND LAYER
To pay up to $15m in excess of $10m, subject to an annual aggregate
limit of $30m. Reinstatement: one, at 100%.

THIRD LAYER
Limit of liability: USD 25 million xs USD 25,500,000.50
Annual aggregate:   to be agreed
Reinstatements:     nil
