# Reviews

## 2027-01-07, at 685cc2e

I ran the built program on about 250 slips written by hand: headings, currencies, lists of counts, shared
terms, prose that resembles a term, and the edges of `--short`. I also tried a slip given twice, cut short,
linked, in UTF-16 and with CR or CR LF, the report piped back in, and a full disk. 100,000 random
jumbles of a slip's words gave no crash or wrong position, and on a quarter of them I compared `--short`'s
citations and exit code, which were the same. 22 shapes of large slip, up to 3 MB, each took under a second.

I found nothing wrong in `--short` or in the stacking arithmetic. All six bugs are in reading the slip. In
the first input of each, the program says "The tower stacks cleanly, and no term is missing" and exits with 0.

### Bugs, worst first

**1. A title that ends with "Excess" takes the next line's limit as the attachment.**

    Limit for all layers: USD 5m
    Layer 1 - Property Excess
    USD 10m xs USD 10m, USD 30m in the aggregate, 1 reinstatement
    Layer 2: xs USD 15m, USD 15m in the aggregate, 1 reinstatement

- Right: Layer 1's limit is USD 10m, and there's an overlap of USD 5m, as there is without the word
  "Excess". NOTES.md says that "Excess" at a line's end leaves the next line's amount to a phrase that
  looks back to it, and rule 17 keeps the shared limit out.
- Got: Layer 1's limit is USD 5m, and there's no finding.
- It needs no shared term to go wrong. `Layer 2 - Property Excess` above `USD 10m xs USD 12m` gets two
  attachments and no limit, and a gap below it isn't reported. In a slip with no headings, `First Excess`
  or `PROPERTY CATASTROPHE EXCESS` above such a line makes two layers of one, neither with a limit.

**2. A layer whose currency is given by name is stacked as US dollars.**

    Layer 1: USD 5m xs USD 5m, USD 15m in the aggregate, 1 reinstatement
    Layer 2 (Canadian Dollars)
    $10m xs $10m, $30m in the aggregate, 1 reinstatement

- Right: Layer 2's amounts are refused, as they are under `Layer 2 (CAD)` or `Currency: Canadian Dollars`.
  A currency straight after a heading counts, and rule 5 says that two currencies are never compared.
- Got: Layer 2 is USD 10m xs USD 10m. With bare amounts (`10m xs 10m`), so it is under `Layer 2 (Swiss
  Francs)` and `Layer 2 (Pounds Sterling)`, although `Layer 2 (Euros)` works.
- The same happens to bare amounts under `Currency: Brazilian Real (BRL)`, `Currency: Czech Koruna (CZK)`,
  `Currency: NGN (Naira)` or `Currency: Malaysian Ringgit`, against rule 11. `Currency: CZK` works, and
  NOTES.md has amounts refused under a line whose currency is unclear.

**3. A heading is missed under a line that ends with "and", or with a code such as IN, OR or ON.**

    Layer 1: USD 5m xs USD 5m, USD 15m in the aggregate, 1 reinstatement
    Territory: IL, OH, IN
    Layer 2
    Terms to be agreed

- Right: Layer 2 is missing four terms (rule 6), as it is under `Territory: IL, IN, OH`. README.md and
  NOTES.md both say that a heading may start a line, and give no exception.
- Got: a table with Layer 1 alone, and no finding. It's the same under `Toronto, ON`, `Portland, OR` or
  `1 reinstatement; and`.
- If Layer 2 is `USD 10m xs USD 12m`, those go to Layer 1 as conflicts, and the gap isn't reported.

**4. A multiple or a count is read as a few dollars.**

    Layer 1: USD 5m xs USD 5m, 2 reinstatements
    Annual aggregate: 3 limits

- Right: the aggregate is reported missing, as it is for `3 times` or `3 x limit`. NOTES.md says that a
  bare number with a word after it, other than a linking word, isn't an amount.
- Got: an aggregate of USD 3. So does `3 × limit`, and `Aggregate: limited to 2 reinstatements` is USD 2.

**5. A year is read as the amount.**

    Layer 1: xs USD 5m, USD 15m in the aggregate, 1 reinstatement
    Limit 2027
    USD 5m

- Right: a limit of USD 5m, as without "2027" (rules 8 and 9), or at least a refusal, which NOTES.md gives
  for `Limit 2027 USD 5m`.
- Got: a limit of USD 2,027. So does `Limit 2027, each loss: USD 5m`, and `Aggregate 2027 each year: to be
  agreed` is an aggregate of USD 2,027.

**6. In a slip with no headings, one layer's count is added to the shared one, for every layer.**

    Reinstatements for all layers: 1 free
    2 reinstatements at 50%
    USD 5m xs USD 5m, USD 15m in the aggregate

    USD 10m xs USD 10m, USD 30m in the aggregate

- Right: 2 and 1, as with a full stop after "free". Rule 15 says so, and so does NOTES.md's line that a
  line's end doesn't join two counts if only one is for all layers.
- Got: 3 and 3. NOTES.md's first open question describes this, so the owner may prefer to change the rule.

### For the owner to decide

README.md or NOTES.md allows each of these, but each gave a wrong value or could mislead. Unless it says
otherwise, there's no warning.

- **Should a term that names another layer count for the one that it stands in?** Under Layer 2,
  `Aggregate: USD 15m for Layer 1, USD 20m for Layer 2` gives Layer 2 USD 15m. So does `Note that the Layer 1
  aggregate of USD 15m is unchanged`, which hides that Layer 2 has none.
- **Should other things with a term's name count?** `Retention: as per Attachment 2` is an attachment of
  USD 2. `Cash loss limit: USD 250,000` and `Time limits: 1,095 days` are limits. `Deductible (annual
  aggregate): USD 1m` and `Retention in the aggregate: USD 1m` are the aggregate. Each hides a missing term,
  or makes a false conflict if the layer has the term.
- **Should these be limits?** `Limit: USD 15m annual aggregate`, `Limit per annum: USD 15m`, and the premium
  in `Premium USD 1m, xs USD 5m` all are.
- **Should counts on two lines be merged when they contradict or repeat each other?** `Reinstatements:
  none.` above `Two reinstatements at 100%.` is 0. `Reinstatements: 2 at 100%.` above `Two reinstatements at
  100% additional premium are granted.` is 4.
- **Should a list of counts that's cut short be refused?** `1 at 100%; 1 at 50%`, `1 at 100% AP, 1 at 50%
  AP`, `1@100% & 1@50%` and `one full at 100%, one full at 50%` are each 1. `2 (two) at 100%, 1 (one) at 50%`
  is 2, although `two (2) at 100%, one (1) at 50%` is 3.
- **Should `3 automatic reinstatements` keep a shared count out?** The layer gets the shared 1.
- **Should these currencies be noticed?** `- Currency: EUR` in a bulleted list and `Currency: EUR - Euro`
  aren't currency lines, so the layer stacks as USD. So do `$5m Jamaican`, `10m ringgit` and `Can $10m xs`.
- **Should words that change an amount get a warning?** `All amounts in thousands`, `USD 1,500 Tsd`, `USD 5m
  x 3`, `USD 10m less USD 2m` and `USD 5m per risk, USD 10m per event` all leave the first figure as it stands.
- **Should `Layer (2)` be a heading?** With no terms under it, the layer goes unnoticed.
- **Should a gap be reported where an outer layer covers it?** `50m xs 5m`, `5m xs 10m` and `10m xs 55m` get
  an overlap of 45m and a gap of 40m, as SPEC.md's rule has it, though no part of a loss is uncovered.
