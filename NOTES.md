# Notes

## Rules that must always hold
These are about the slip as it's read. A layer is one whose start was found, and its terms are those that
were read under it. README.md lists the wordings that are misread.

1. A gap or an overlap is reported exactly when a layer's attachment differs from the attachment
   plus the limit of the layer below it, and its size is that exact difference.
2. If my tower is said to stack cleanly, every part of a loss from its bottom to its top falls in
   exactly one of the layers in the table.
3. Where phrases overlap, the longest decides: the phrase "annual aggregate limit" never gives a limit.
4. No amount is rounded. One that's used is exactly the digits and scale that were read, and one that
   can't be held exactly is reported, and isn't used.
5. Amounts that are read as being in different currencies are never added or compared. That goes for
   one that has its currency from my currency line too.
6. A layer that has no value for a term is always flagged.
7. Each finding gives the phrase and where it is in my slip.
8. The number in a layer's name, or a year (see Amounts), is never taken for an amount or a count. Adding
   my layer's own name or a year to a term, between its phrase and its value and on the phrase's line,
   changes none of the values that are read.
9. Writing a share before an amount ("USD 2m part of") changes none of the values that are read,
   except that an amount that names no currency has its share's.
10. Adding a notice clause changes none of the values that are read, except as any other line would.
11. An amount gets the same value, or is refused for the same reason, before its phrase as after it, with
    any share, range or currency that's read. A word before it that isn't read, as in "2 x USD 5m" or
    "NKr 10m", is no part of the amount.
12. No amount gives two different terms, except by "and in the aggregate".
13. A shared term never replaces a layer's own value, or hides a refusal of it. A value in the layer that
    stands straight before the term's phrase is its own, whether or not it's read.
14. Putting a marker before a line that starts with a value and its phrase changes none of the values
    that are read.
15. `--short` changes only how amounts are shown, and no short form has more than two decimal places. I
    get the same layers, the same findings in the same order, the same positions and the same exit code.
16. Ending a layer's title with "Excess" never changes the "xs" line under it.
17. A currency's name that's read after a heading is the currency that it is on a currency line.
18. A total of reinstatements is never used if the priced counts that are joined to it come to more, and
    the first of those has its own phrase.

## Other rules
The tower
- A slip holds one tower, which may be listed from the top down.
- If one layer lies wholly inside another, SPEC.md's difference is reported as it stands. So the
  overlap can be larger than the inner layer, and a gap can be reported above the inner layer although
  the outer one covers it.
- The neighbors of a layer with no usable attachment are adjacent, and each gap says that it may belong
  there. One with no usable limit is still checked against the layer below.

Phrases
- Only whole words match. Case, runs of spaces, hyphens or en dashes between words, and characters
  that can't be seen don't matter.
- A phrase may wrap onto the next line, even after a hyphen, but not over a blank one. So "Aggregate"
  at the end of one line and "Limit" at the start of the next are one phrase. Any other hyphen with a
  space beside it is a dash or a bullet, and divides two phrases.
- A line that ends with an amount and "in the aggregate" or "in the annual aggregate" never wraps into
  the next line's phrase. Any other phrase that would take the value before it doesn't wrap into a label.
  Here that's any words that would finish a longer phrase, with a colon after them or after a name, a
  year or linking words, as in "Premium:", "Layer 2:" or "Limit each loss:".
- Otherwise the two lines make one phrase, as "Up to USD 15m aggregate" and "Retention:" do. For rule 13, a
  value is then before the longer phrase only.
- A phrase's length is its count of characters. A match that lost doesn't displace a third.
- "Limit" at the start of a line is read, although the line before ends with "Standard Time", "local
  time" or "Greenwich Mean Time". It's still a time limit if a period follows it ("1,095 days"), or if
  it's on the zone's own line ("the standard time limit"). The same goes for any two `ignore` phrases
  where the last word of one begins the other.
- A list is refused if it gives a phrase two kinds, or has a phrase with no letter.
- Lines and columns count from 1, and a column counts characters. A line ends at LF, CR LF, CR, a
  vertical tab, or Unicode's next line, line separator or paragraph separator.

Headings
- A layer begins at its heading. In a slip with none, it begins where a term is given again, or at the
  start of that paragraph if it's a new one. The terms that one "xs" or one amount gives stay together.
- A heading is a `layer` phrase with an ordinal ("First", "2nd", "Top"), a label ("2", "No. 2", "B",
  "IV") or both. It starts a line or a sentence, or has a colon after it. A colon, a semicolon, a closing
  bracket or "|" before it is as good as a full stop.
- With no colon after it, it isn't a heading straight under a line that ends with "and", "by", "for",
  "from", "in", "of", "on", "or", "per", "the", "this", "to", "under" or "with", in any case.
- It may also end a line that holds only one or two words with capitals before it ("The Second Layer"),
  if that line starts the slip or follows a blank one. Those words aren't part of its name. A word is
  whatever lies between spaces, as "Non-Marine" does.
- A layer's name is all of its ordinals and its label, as in "Upper Middle Layer", "Working Layer 2",
  "Layer 2.1.3" or "Layer 2(a)". A letter after a space, as in "Layer 2 (a)", is part of it only at
  the end of the line or before a colon.
- With no ordinal or label, the phrase has to start a line or a sentence, and end the line or have a
  colon. That layer is named by its position, as are those of a slip with no headings.
- "Layer 2" at the start of a line is a heading even if the line before ends with "Excess of Loss" or
  "each".
- "Excess Layer 1: USD 5m" is a heading, since the longest phrase decides. "Excess for Layer 1: USD 5m"
  is an attachment.
- A heading that's repeated goes back to the same layer.
- A slip with no layers is a finding.

Amounts
- Only punctuation, linking words, such as "of" or "each and every loss", the layer's own name and
  years may come between a phrase and its amount. A full stop, a comma, a blank line, another phrase
  or another layer's name ends the search. Linking words, ordinals and scales are English, and
  aren't configurable.
- A term that's followed by another layer's name has no amount.
- A layer's own name is its heading's words, in any case, so "Layer 1" isn't "First Layer". In a slip
  with no headings, every name is another layer's. Another layer's name may still be a heading.
  Under "Working Layer 1", which has both an ordinal and a label, a term may give the label or not.
- In a term, "Layer 2b" is a name. "This layer 2b" is two billion, unless the heading is "Layer 2b".
- A year is four bare digits from 1900 to 2099 that come straight after "for", "in" or "year", are
  alone in round brackets, or have a colon or "year" after them. Straight after the phrase, they may
  also have "is", "=" or a dash after them.
- Any other number of up to four bare digits that leads on to an amount is refused, as in
  "Limit (1): USD 5m" or "Limit 2027 USD 5m".
- On the phrase's line, the layer's own name or a year is passed over, with any "for", "in", "the" or
  "year" before it, for reinstatements too. On a later line it ends the search.
- A number with a scale or a thousands comma, or a percentage, is neither a layer's number nor a year.
- In a notice clause, an attachment's phrase has no amount. That's where the amount, clear or not, is
  followed by "be notified", "be advised" or "be reported", with only "is", "are", "to", "shall", "must"
  or "will" between. The clause may wrap, but not over a blank line.
- A phrase with no amount is taken as prose, and is cited only if the layer lacks that term.
- Commas mark thousands, and a full stop is the decimal point. Other groupings, ranges and negative
  amounts are refused. Scales such as k, m, mio and bn are read, but amounts in words aren't.
- A range may be written with a dash or "to". With a space in it, its second number needs a currency,
  a scale, a comma or five digits, so "USD 5m - 2 reinstatements" isn't one. But "xs USD 5m - USD 15m
  aggregate" is.
- An amount is refused if a second one is next on its line, after spaces, "|", "/", "+", "plus" or
  "or". So a table with a column for each layer is refused. A second amount that names another
  currency is taken as a conversion, and is passed over.
- A line's end, or a comma and a space, divides two amounts that each have a phrase, as in "xs 250,000,
  750,000 in the aggregate". Either's may be an `ignore` phrase. The first has to be a clear amount of 1,000
  or more. The second needs a thousands comma or a scale, can't start with "00", and has to be taken by its
  phrase.
- Otherwise digits that run on are refused as one amount, as three amounts in a row are, or two if the
  first line ends with a comma. So is "250,000" above "Euros 750,000 aggregate", since a currency's name
  may follow its amount.
- A number is refused if a fraction ("2½m", "2 1/2m", "2 and a half million"), more digits after a sign
  that isn't ASCII ("2·5m"), a scale that's joined on by punctuation ("5-million") or a smaller part ("5
  million 500 thousand") follows it.
- So is one with more zeros after a space ("50 00"), or with its scale in an aside ("5,000 ('000)").
- An amount under 1,000 that has a currency and no scale is refused if more digits follow it, or a
  word that may be a scale ("EUR 5 Mrd"). That's any word but a linking word, a currency, "all", "and",
  "or" or "to".
- A number of five digits or more is refused if its scale may be prose: a letter that stands apart
  ("500,000 M & D"), or a word with a capital on the next line ("MN and WI").
- More decimal places than the currency has are refused even if they're zeros, as in "EUR 5.000".
- The largest amount is 2^63 - 1 minor units.
- A percentage, a rate per mille, or a date or a time with `/` or `:`, isn't an amount. Nor is a number
  with no currency, scale or comma that's on a later line than its phrase, or has a word after it ("72
  hours") other than a linking word.
- In a slip that has a currency, an amount under 10,000 that's written with no currency, scale or comma is
  refused as not one clear amount, unless it's zero. A heading's, a line's or a share's currency isn't its
  own, though it still counts towards the slip's. No other reason for refusing it is given.
- "Nil" is zero. Any term but the attachment may be "unlimited". A layer above one whose limit is
  unlimited is reported as an unlimited overlap.

Reinstatements
- After their phrase, reinstatements are the first count, in digits or in words up to twelve, or "none".
- A count's digits in brackets are on its line, and the brackets may be round or square. If they differ
  from its word, as in "Two (3)", the term is refused. A year or a rate there, as in "two (100%)", isn't
  its digits.
- A count is priced if "free" follows it, or "at" or "@" and a percentage in digits, with or without
  "additional premium". If the first count is priced, each priced count that's joined on by a comma,
  "and", "plus", "+" or a line's end is added. Any phrase between a count and its price has to be on the
  count's line. A blank line or a repeated label ends the list.
- A first count that isn't priced is the total. If rule 18 keeps it from being used, the term has two
  values, or is refused if the sum is unclear. Both values are the same layer's, even in a slip with no
  headings, or else both are shared.
- In a list of counts, a line that ends with a full stop, a semicolon or "; and" is as one that ends
  bare. So "Two reinstatements." above "One reinstatement at 100%." is 2.
- A priced count that's joined on and is unclear ("1.5 at 50%") has the term refused. If it's
  "unlimited", so is the total.
- A period, a date or a rate ("12 months", "one hundred percent") isn't a count. Nor is a number on a
  later line that has a word after it, other than one like "at", "free" or "full", unless it's in both
  words and digits. A range ("1 to 3"), a half and a count of four digits or more are refused.
- A count before its phrase may be "no" or "unlimited", and have "full" or "free" after it. "7.1
  Reinstatements", with a point and a capital, is a clause's title. The 2 in "Layers 1 and 2
  reinstatements" is a layer's.
- Priced counts are added up with or without the phrase repeated. A line's end doesn't join on a count
  with its phrase if only one of the two is for all layers (rule 13), unless the list starts below a
  shared label. So with no headings, "2 reinstatements at 50%" under "Reinstatements for all layers: 1 free"
  is the layer's own. Nor does it join a count that isn't a term's, as in "Instalments: 4 at 25%".

Lists
- A marker starts its line, may be indented, and has a space after it. It's "-", "–", "•" or "*", or else
  a letter, a Roman numeral or one or two digits, written as in "a)", "(a)" or "a.". A line has only one,
  and a Roman numeral is below 1,000 and in one case.
- A marker is never a value, so "(3) Reinstatements" has no count.
- A value after a marker starts its line, for the line above too, so "Limit:" above "(a) USD 5m" is a limit.
- A marker divides two numbers that a line's end alone doesn't. So under "Premium 50,000", "- 750,000 in
  the aggregate" is read, but with no marker the two are refused as one number. For rule 14, that line
  doesn't start with a value, but with the rest of the number.

Amounts first
- An amount before its phrase needs a currency, a scale or a thousands comma, unless it's "unlimited"
  or "nil". So "Unlimited xs USD 10m" has a limit, and "Nil retention" an attachment.
- A phrase with a colon after it is a label, and never looks back. The layer's own name or a year may
  come before the colon. Nor does a phrase look back if another layer's name follows it on its line.
- An amount that's already an earlier phrase's stays so, even an `ignore` phrase's. That has the amount
  that a limit's phrase would have in its place, before it or after it. So has another layer's name
  in a term. But such a name, or an `ignore` phrase whose last word is "time" or "loss", has none on the
  next line if it ends its own.
- An amount before "xs", "excess of", "in excess of", or "excess" and an amount, is the limit, except in
  a notice clause. Only spaces, commas and linking words may come between. If the amount starts its line
  or follows a heading, so may line ends, but no blank line.
- An amount that's joined in the same way to "in the aggregate" or "in the annual aggregate" is the
  aggregate. It's taken from a limit's phrase, but from no other, so "Limit USD 15m in the aggregate" gives
  no limit. After "and", these words leave the limit too, even one from a later "xs".
- These wordings for a limit or an aggregate are English. They have to be in the list, which can't add to
  them.
- Any other term's phrase takes the value straight before it on its line, if that starts the line, or
  follows a heading, a comma, a semicolon, "and", "with", "subject to" or another such pair. Punctuation
  such as a dash may come after the heading or the pair.
- So it does after another term on its line and a full stop, a dash or an opening bracket. That term
  has a value, used or refused, and may close a bracket of its own. An `ignore` phrase isn't a term.
- Linking words may come before that full stop, dash or bracket, but not after it. So "xs USD 5m. Up to 3
  reinstatements" isn't read.
- A bracket after a term that's still open at the next phrase holds no conversion, so "5m xs 5m (USD
  15m aggregate)" has an aggregate.
- A phrase that looks back takes nothing after it, unless it's one like "xs". But if it, or the last
  phrase of a run of pairs, has a value after it on its line, none of them looks back. A limit before
  "xs" isn't such a value if a dash or a bracket comes first, as in "$15m aggregate - $5m xs".
- "Excess" at a line's end leaves the next line's amount to a phrase that looks back to it, unless it
  has a colon or follows a term's value. So does "in the aggregate" after an amount that's another phrase's.
- "Excess" ends a title if it has a capital, isn't first on its line, and has no amount joined before it.
  Above a line with "xs" or the like, it then takes nothing, even if it has a colon or the limit isn't read.
- Any other "excess" at a line's end takes the amount below it. So "USD 10m excess" above "USD 5m" is a
  limit and an attachment.
- A conversion, a share's closing bracket, the layer's own name or a year may always come between an
  amount and the phrase after it.
- A number before an amount is passed over if it's plainly a clause's or a name's, as in "1. 5m xs" or
  "Section 1 USD 5m xs". Otherwise, if only punctuation or "×" is between, the two are refused, as in
  "2 × USD 5m xs" or "1 - USD 5m xs".
- An amount isn't read, before its phrase or after it, if it follows a currency's common name, short form or
  sign that no amount is read in ("Swiss francs 5m", "SFr 5m", "MX$5m").

Terms for all layers
- An `all` phrase at a line's start, with a colon or nothing after it, is no layer, but counts as a
  heading for an amount that follows it. Terms after it are shared, up to the next layer's heading or,
  in a slip with none, the next blank line. A currency line among them counts as one at the slip's top.
- Where a term could give its own layer's name, an `all` phrase shares that term alone.
- A layer takes a shared term unless it has its own value for it, used or refused, or that term's phrase
  has a colon or digits after it on its line, before any full stop or other phrase. A percentage, a year,
  a layer's number, another phrase's value and a notice clause don't count. So "Retention: USD 5m to be
  advised" doesn't keep a shared one out, but "The limit applies for 12 months" does. A term that's kept out
  is reported missing.
- There, a year may be "2027/28" but has no currency, and a layer's number may be one of "Layers 1, 2
  and 3". A row of dots or a decimal point isn't a full stop, but the one in "approx." is. "Layer" and "all
  layers" are other phrases only where they're headings or end the search for a value.
- There too, another phrase's value may be unread ("up to 3 reinstatements"), if it's on that phrase's line
  and the phrase has no value or digits after it. An amount before "and in the aggregate" is a limit's too.
  After any phrase, "be notified", "be advised" or "be reported" makes a notice clause.
- Between a value that isn't read and its phrase may come whatever could if it were read. So may a
  line's end, unless the next line starts with a capital. Such an amount before "xs" is the limit's.
  Any other such phrase leaves the next line's value to a phrase that looks back to it.
- Such a value may be in words ("five million", "2 (two)"), in a currency that isn't read, or bare
  ("5000000"). But bare digits from 1900 to 2099 are a year. "(7)" is a clause's number, and so is "7"
  or "7.1" before an amount's phrase. Before "reinstatements", the 7 of "Clause 7" passes for a count.
- A value straight before its phrase keeps no shared term out if it's another phrase's, a year, a marker,
  part of a layer's name or in a notice clause, as in "Losses over the USD 1m retention are to be
  notified".
- A layer that takes a term gets the value and the findings that it would if the term stood under its
  first heading, cited where the term does stand. So a shared amount that names no currency has the
  layer's, even if it stands under another layer's currency line. For rule 5 it's under the line of the
  layer that takes it.
- A shared amount counts towards the slip's currency once for each layer that takes it. For a tie, it
  counts where it stands.

Shares
- An amount is a share if "part of" or "p/o" follows it, after only spaces, a comma, an opening
  bracket, "being", linking words, the layer's own name or a year. The value is the amount after that.
- If no amount comes next, apart from the layer's own name or a year, the term is refused. So is one
  whose share isn't one clear amount.
- A share may wrap, but not over a blank line. With no amount after it, "part of" on a new line that
  starts with a capital is prose ("Part of the premium").
- A "$" counts as naming a currency, so the whole of "C$5m part of $10m" is in USD, unless its layer is
  given another dollar.

Currencies
- The slip's currency is the one that its terms name most often, and in a tie, first. An amount that
  names none is in that currency. If none is named, amounts are held in hundredths.
- A currency straight after a heading, as in "Layer 2 (EUR)", counts from there on as named by each
  of that layer's amounts that names none. Two headings of one layer that give two currencies clash
  only if the layer has a currency line too.
- A currency line starts "Currency:", after any list's marker, and has more on it. If that's only a
  currency's code, sign or name, which may have brackets or full stops ("Euro (EUR)", "U.S. Dollars"), it
  counts as a heading's currency does, but for all of its layer, wherever in the layer it stands.
- So does any other that holds just one currency's code in capitals, even twice. "ALL" or "TOP" before a
  word is English. Under the rest, such as "Currency: EUR or USD", an amount with no currency or sign of
  its own is refused, whatever else its layer is given. Such a line doesn't say which dollar a "$" is.
- In brackets after a heading, any such code, sign or name counts, but "(Top)" and "(All)" are English. So
  does a code that brackets, a comma or " - " set apart from words with no digits ("Real (BRL)"). With no
  brackets, a full name counts at the line's end or before a colon, a comma or a semicolon.
- A currency line before the first heading, or in a slip with none, counts wherever a layer has no
  currency of its own, and for any amount before the first heading.
- If a layer's currency lines and headings, or the lines at the slip's top, give two currencies, the
  amounts that depend on which is meant are refused. So are those under a line or a heading whose
  currency is unclear ("francs", "DEM").
- "$" and "dollars" mean USD unless a code is beside the "$", or the layer is given another dollar.
- A currency may follow its amount, on the same line or the next. On the same line it may also be in
  brackets, or come after "in", ".-", "/-", a comma, a colon, a dash or "|". After those last four, it's
  prose if any word but a linking word follows ("5m, Euro losses").
- Some short forms and withdrawn codes count as names ("$5m Canadian", "5m kr", "5m DEM"), unless any
  word but a linking word follows ("Canadian business").
- An amount that's followed by another currency's sign or common name ("5m Swiss francs") is refused.
  So is one with two currencies that can't be the same ("USD 5m EUR", "$5m euros"), unless the second
  starts an amount of its own ("USD 5m (EUR 4.6m)").

Short forms
- A short form has commas and no spare zeros ("JPY 12,500m").
- `--short` goes for the table, a gap's or an overlap's size and the amounts that a finding cites, but not
  for text that's quoted from the slip.
- An amount with no exact short form keeps all its currency's decimal places, as in
  "KWD 1,000.125".
