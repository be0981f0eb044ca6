# Reviews

## 2027-01-07, at 685cc2e

I ran the built program on about 250 slips written by hand: headings, currencies, lists of counts, shared
terms, prose that resembles a term, and the edges of `--short`. I also tried a slip given twice, cut short,
linked, in UTF-16 and with CR or CR LF, the report piped back in, and a full disk. 100,000 random
jumbles of a slip's words gave no crash or wrong position, and on a quarter of them I compared `--short`'s
citations and exit code, which were the same. 22 shapes of large slip, up to 3 MB, each took under a second.

I found nothing wrong in `--short` or in the stacking arithmetic. All six bugs are in reading the slip. In
the first input of each, the program says "The tower stacks cleanly, and no term is missing" and exits with 0.

### Bugs, worst first

**1. A title that ends with "Excess" takes the next line's limit as the attachment.**

    Limit for all layers: USD 5m
    Layer 1 - Property Excess
    USD 10m xs USD 10m, USD 30m in the aggregate, 1 reinstatement
    Layer 2: xs USD 15m, USD 15m in the aggregate, 1 reinstatement

- Right: Layer 1's limit is USD 10m, and there's an overlap of USD 5m, as there is without the word
  "Excess". NOTES.md says that "Excess" at a line's end leaves the next line's amount to a phrase that
  looks back to it, and rule 17 keeps the shared limit out.
- Got: Layer 1's limit is USD 5m, and there's no finding.
- It needs no shared term to go wrong. `Layer 2 - Property Excess` above `USD 10m xs USD 12m` gets two
  attachments and no limit, and a gap below it isn't reported. In a slip with no headings, `First Excess`
  or `PROPERTY CATASTROPHE EXCESS` above such a line makes two layers of one, neither with a limit.

**2. A layer whose currency is given by name is stacked as US dollars.**

    Layer 1: USD 5m xs USD 5m, USD 15m in the aggregate, 1 reinstatement
    Layer 2 (Canadian Dollars)
    $10m xs $10m, $30m in the aggregate, 1 reinstatement

- Right: Layer 2's amounts are refused, as they are under `Layer 2 (CAD)` or `Currency: Canadian Dollars`.
  A currency straight after a heading counts, and rule 5 says that two currencies are never compared.
- Got: Layer 2 is USD 10m xs USD 10m. With bare amounts (`10m xs 10m`), so it is under `Layer 2 (Swiss
  Francs)` and `Layer 2 (Pounds Sterling)`, although `Layer 2 (Euros)` works.
- The same happens to bare amounts under `Currency: Brazilian Real (BRL)`, `Currency: Czech Koruna (CZK)`,
  `Currency: NGN (Naira)` or `Currency: Malaysian Ringgit`, against rule 11. `Currency: CZK` works, and
  NOTES.md has amounts refused under a line whose currency is unclear.

**3. A heading is missed under a line that ends with "and", or with a code such as IN, OR or ON.**

    Layer 1: USD 5m xs USD 5m, USD 15m in the aggregate, 1 reinstatement
    Territory: IL, OH, IN
    Layer 2
    Terms to be agreed

- Right: Layer 2 is missing four terms (rule 6), as it is under `Territory: IL, IN, OH`. README.md and
  NOTES.md both say that a heading may start a line, and give no exception.
- Got: a table with Layer 1 alone, and no finding. It's the same under `Toronto, ON`, `Portland, OR` or
  `1 reinstatement; and`.
- If Layer 2 is `USD 10m xs USD 12m`, those go to Layer 1 as conflicts, and the gap isn't reported.

**4. A multiple or a count is read as a few dollars.**

    Layer 1: USD 5m xs USD 5m, 2 reinstatements
    Annual aggregate: 3 limits

- Right: the aggregate is reported missing, as it is for `3 times` or `3 x limit`. NOTES.md says that a
  bare number with a word after it, other than a linking word, isn't an amount.
- Got: an aggregate of USD 3. So does `3 × limit`, and `Aggregate: limited to 2 reinstatements` is USD 2.

**5. A year is read as the amount.**

    Layer 1: xs USD 5m, USD 15m in the aggregate, 1 reinstatement
    Limit 2027
    USD 5m

- Right: a limit of USD 5m, as without "2027" (rules 8 and 9), or at least a refusal, which NOTES.md gives
  for `Limit 2027 USD 5m`.
- Got: a limit of USD 2,027. So does `Limit 2027, each loss: USD 5m`, and `Aggregate 2027 each year: to be
  agreed` is an aggregate of USD 2,027.

**6. In a slip with no headings, one layer's count is added to the shared one, for every layer.**

    Reinstatements for all layers: 1 free
    2 reinstatements at 50%
    USD 5m xs USD 5m, USD 15m in the aggregate

    USD 10m xs USD 10m, USD 30m in the aggregate

- Right: 2 and 1, as with a full stop after "free". Rule 15 says so, and so does NOTES.md's line that a
  line's end doesn't join two counts if only one is for all layers.
- Got: 3 and 3. NOTES.md's first open question describes this, so the owner may prefer to change the rule.

### For the owner to decide

README.md or NOTES.md allows each of these, but each gave a wrong value or could mislead. Unless it says
otherwise, there's no warning.

- **Should a term that names another layer count for the one that it stands in?** Under Layer 2,
  `Aggregate: USD 15m for Layer 1, USD 20m for Layer 2` gives Layer 2 USD 15m. So does `Note that the Layer 1
  aggregate of USD 15m is unchanged`, which hides that Layer 2 has none.
- **Should other things with a term's name count?** `Retention: as per Attachment 2` is an attachment of
  USD 2. `Cash loss limit: USD 250,000` and `Time limits: 1,095 days` are limits. `Deductible (annual
  aggregate): USD 1m` and `Retention in the aggregate: USD 1m` are the aggregate. Each hides a missing term,
  or makes a false conflict if the layer has the term.
- **Should these be limits?** `Limit: USD 15m annual aggregate`, `Limit per annum: USD 15m`, and the premium
  in `Premium USD 1m, xs USD 5m` all are.
- **Should counts on two lines be merged when they contradict or repeat each other?** `Reinstatements:
  none.` above `Two reinstatements at 100%.` is 0. `Reinstatements: 2 at 100%.` above `Two reinstatements at
  100% additional premium are granted.` is 4.
- **Should a list of counts that's cut short be refused?** `1 at 100%; 1 at 50%`, `1 at 100% AP, 1 at 50%
  AP`, `1@100% & 1@50%` and `one full at 100%, one full at 50%` are each 1. `2 (two) at 100%, 1 (one) at 50%`
  is 2, although `two (2) at 100%, one (1) at 50%` is 3.
- **Should `3 automatic reinstatements` keep a shared count out?** The layer gets the shared 1.
- **Should these currencies be noticed?** `- Currency: EUR` in a bulleted list and `Currency: EUR - Euro`
  aren't currency lines, so the layer stacks as USD. So do `$5m Jamaican`, `10m ringgit` and `Can $10m xs`.
- **Should words that change an amount get a warning?** `All amounts in thousands`, `USD 1,500 Tsd`, `USD 5m
  x 3`, `USD 10m less USD 2m` and `USD 5m per risk, USD 10m per event` all leave the first figure as it stands.
- **Should `Layer (2)` be a heading?** With no terms under it, the layer goes unnoticed.
- **Should a gap be reported where an outer layer covers it?** `50m xs 5m`, `5m xs 10m` and `10m xs 55m` get
  an overlap of 45m and a gap of 40m, as SPEC.md's rule has it, though no part of a loss is uncovered.

## 2027-01-07, second review, at 1fdad61

The code is as it was for the review above, so its bugs stand, and I don't repeat them. I ran the built
program on about 500 short slips: quoted in an email, with page breaks, Markdown or characters that can't be
seen, with footnotes, multipliers and references to other layers, and with a layer's own terms worded in 40
ways under shared ones. I also wrapped 11 slips at each space in turn, and tried about 25 phrase lists of my
own, bad arguments, and every currency's decimal places. 17 large slips, most with a table of losses
inside, up to 7 MB, each took about a second at most. One had a list of 20,000 phrases.

I found no crash, and nothing wrong in the arguments, the decimal places or the speed. All eight bugs are in
reading the slip. In the first input of each, the program calls the tower clean and exits with 0.

### Bugs, worst first

**1. A shared term replaces a layer's own, if its label has one more word.**

    Limit for all layers: USD 5m
    Layer 1: xs USD 5m, USD 30m in the aggregate, 1 reinstatement
    Limit (USD): 10m
    Layer 2: xs USD 10m, USD 15m in the aggregate, 1 reinstatement

- Right: an overlap of USD 5m, as with `Limit: USD 10m`, or else Layer 1's limit reported missing, as it is
  with no shared term. Rule 15 says that a shared term never replaces a layer's own value. NOTES.md's finer
  rule knows only labels with linking words, but no owner would want this answer.
- Got: Layer 1's limit is USD 5m, and the overlap is hidden.
- It's the same with `Limit(s): USD 10m`, `Limit of cover: USD 10m`, `Limit for 2027/28: USD 10m`, `The limit
  will be USD 10m` and `Limit SFr 10m`, although `SFr 10m limit` keeps the shared one out. A shared count
  replaces `Reinstatement(s): 3` too.

**2. A multiplier written with the letter x is dropped.**

    Layer 1: 2 x USD 5m xs USD 5m, USD 30m in the aggregate, 1 reinstatement
    Layer 2: USD 10m xs USD 10m, USD 30m in the aggregate, 1 reinstatement

- Right: Layer 1's limit is refused, as NOTES.md says of `2 × USD 5m xs`. At USD 10m it overlaps Layer 2.
- Got: a limit of USD 5m. So does `2x USD 5m xs`.
- `3 x USD 5m in the aggregate` is an aggregate of USD 5m, and so it is with `three times` or `300% of`.
  `Aggregate: 3 x USD 5m` is reported missing, so this breaks rule 13 too.

**3. A mention of another layer after a colon, a bracket or "i.e." moves the terms below it to that layer.**

    Reinstatements for all layers: 1
    Layer 1: USD 5m xs USD 5m, USD 15m in the aggregate
    Layer 2: USD 10m xs USD 10m, USD 40m in the aggregate
    Underlying: Layer 1
    Reinstatements: 3

- Right: 1 and 3, as with `Underlying is Layer 1`. README.md and NOTES.md say that a heading starts a line or
  a sentence, or has a colon after it, and this does none of those.
- Got: 3 and 1. It's the same with `Exclusions (war) Layer 1 only` or `Same wording, i.e. Layer 1 wording`.
- It needs no shared term to go wrong. If `Underlying: Layer 1` stands between `Layer 2` and `USD 10m xs USD
  12m`, Layer 1 gets false conflicts, Layer 2 gets no terms, and the gap of USD 2m isn't reported.

**4. An amount loses its scale or its last digits in a quoted email, or at a page break.**

    > Layer 1: USD 5m xs USD 5m, 2 reinstatements, annual aggregate USD 15
    > million.

- Right: an aggregate of USD 15m, as without the `>`, or a refusal. Rule 4 forbids using part of an amount,
  and NOTES.md refuses a number whose scale is cut off.
- Got: an aggregate of USD 15. So it is with a form feed on a line of its own before "million", with `USD 15
  **million**` or `USD 15 (fifteen) million`, with U+200E after the 15, and with a zero-width space after
  each comma of `USD 15,000,000`.
- `> ... an annual aggregate` above `> limit of USD 15m` is a limit of USD 15m, against rule 3.

**5. A list of counts loses one if the line wraps between a count and its phrase.**

    Layer 1: USD 5m xs USD 5m, USD 20m in the aggregate, with one reinstatement at 100% and two
    reinstatements at 50%.

- Right: 3, as on one line, or if it wraps one word earlier or later. Priced counts that are joined by "and"
  are added. Failing that, the term should be reported.
- Got: 1. If it wraps after "one" instead, it's 2.

**6. A period or a date is read as money if the line wraps after its number.**

    Layer 1: Limit USD 5m, USD 15m in the aggregate, 1 reinstatement
    Retention: to be agreed
    No event may last in excess of 72
    hours.

- Right: the attachment is reported missing (rule 6), as it is with "72 hours" on one line. NOTES.md gives
  that very period as not being an amount.
- Got: an attachment of USD 72. If the layer has a retention, it gets a false conflict. `Risks attaching at
  1` above `January 2027` is USD 1, and so is `Attachment: 1-Jan-2027`, which needs no wrap.

**7. A footnote's or a list's number is read as the value.**

    Layer 1: USD 5m xs USD 5m, 2 reinstatements
    Aggregate (1): to be agreed

- Right: the aggregate is reported missing (rule 6), as without the "(1)". `Aggregate (1): USD 15m` is
  refused, so the program doesn't take that number for an amount there.
- Got: an aggregate of USD 1. So does `Aggregate (1)` above `USD 15m`, and `Aggregate: (1) Property USD 15m`.
  `Reinstatements (1): 3` is 1. This is close to the first review's bugs 4 and 5, but has no year or multiple.

**8. A limit before "xs" is stacked as US dollars although a local currency stands before it.**

    Layer 1: USD 5m xs USD 5m, USD 15m in the aggregate, 1 reinstatement
    Layer 2: NKr 10m xs 10m, 30m in the aggregate, 1 reinstatement

- Right: Layer 2's limit is reported missing, as it is for `Limit NKr 10m` or `SFr 10m xs`. NOTES.md says that
  an amount whose currency isn't read after a phrase isn't read before one (rules 5 and 13).
- Got: a limit of USD 10m. So do `C $10m`, `A $10m`, `Dhs 10m`, `Ksh 10m` and `R 10m`. The first review put
  `Can $10m xs` among its questions.

### For the owner to decide

README.md or NOTES.md allows each of these, but each gave a wrong value with no warning about it.

- **Should a term for a named layer count outside that layer?** With `Reinstatements for all layers: 1` above
  `Reinstatements for Layer 2: 3` at the slip's top, Layer 2 gets 1. A `Limit for Layer 1: USD 10m` at the
  slip's end is dropped in the same way, which hid an overlap.
- **Should a sentence that starts with a layer's name be a heading?** Under Layer 2, `Layer 1 recoveries inure
  to this layer.` moves the terms below it, as in bug 3. So does `This layer sits above` wrapping before `Layer 1`.
- **Should last year's figure be passed over?** `Retention (2026: USD 10m): USD 12m` is USD 10m, which hid a
  gap. `USD 5m, increased from USD 4m, xs USD 5m` has a limit of USD 4m.
- **Should a wrap turn an aggregate into a limit?** `Limit USD 15m` above `in the aggregate` is a limit, although
  on one line it's the aggregate (rule 3).
- **Should an empty label take the next line's amount?** `Aggregate:` above `USD 500,000 minimum and deposit
  premium` is an aggregate of USD 500,000.
- **Should a currency line decide what "¥" and "£" mean, as it does for "$"?** Under `Currency: CNY`, `¥5m` is
  shown as JPY 5m. Under `Currency: EGP`, `£5m` is GBP 5m.
- **Should these be headings?** `Layer-2`, `Layer - 2`, `Layer Number 2` and `Second Cat Layer:` aren't, and
  `Layer 1 - Part B` goes back to Layer 1. With no terms under it, each layer goes unnoticed.
- **Should adding a sensible phrase to the list change other terms?** With `ignore: premium`, `Reinstatements: 1
  at 100% additional premium, 1 at 50% additional premium` falls from 2 to 1. With `aggregate: in the aggregate`,
  `Limit USD 15m in the aggregate` becomes a limit. With `limit: layer limit`, `Second Layer` above `Limit: to be
  agreed` is no longer a heading, and the slip is called clean.
