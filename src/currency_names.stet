// The signs and names of currencies. Their codes are in money.stet.
part of currencies

// A bare "$" isn't here, since a code beside it says which dollar it is.
const symbols: List<(Text, Text)> = [
  ("US$", "USD"),
  ("A$", "AUD"),
  ("AU$", "AUD"),
  ("C$", "CAD"),
  ("CA$", "CAD"),
  ("HK$", "HKD"),
  ("NZ$", "NZD"),
  ("S$", "SGD"),
  ("R$", "BRL"),
  ("£", "GBP"),
  ("€", "EUR"),
  ("¥", "JPY"),
  ("₹", "INR"),
]

const dollar_codes =
  "AUD BBD BMD BND BSD BZD CAD FJD GYD HKD JMD KYD LRD NAD NZD SBD SGD SRD TTD TWD USD XCD"

const peso_codes = "ARS CLP COP CUP DOP MXN PHP UYU"

pub fn is_written_with_dollar_sign(currency: Currency) -> Bool {
  dollar_codes.contains(currency.code)
    or peso_codes.contains(currency.code)
    or currency.code == "BRL"
}

// `codes` are those that a common name can stand for. An amount is only read beside a name that has
// a code to `read_as`, so "5m pounds" is GBP although other currencies are pounds too.
type Name { words: Text, codes: Text? = none, read_as: Text? = none }

const names: List<Name> = [
  Name { words: "australian dollars", codes: "AUD" },
  Name { words: "canadian dollars", codes: "CAD" },
  Name { words: "hong kong dollars", codes: "HKD" },
  Name { words: "new zealand dollars", codes: "NZD" },
  Name { words: "singapore dollars", codes: "SGD" },
  Name { words: "us dollars", codes: "USD", read_as: "USD" },
  Name { words: "united states dollars", codes: "USD" },
  Name { words: "swiss francs", codes: "CHF" },
  Name { words: "egyptian pounds", codes: "EGP" },
  Name { words: "korean won", codes: "KPW KRW" },
  Name { words: "baht", codes: "THB" },
  Name { words: "dinars", codes: "BHD DZD IQD JOD KWD LYD RSD TND" },
  Name { words: "dirhams", codes: "AED MAD" },
  Name { words: "dollars", codes: dollar_codes, read_as: "USD" },
  Name { words: "euros", codes: "EUR", read_as: "EUR" },
  Name { words: "francs", codes: "BIF CDF CHF DJF GNF KMF RWF XAF XOF XPF" },
  Name { words: "krona", codes: "ISK SEK" },
  Name { words: "krone", codes: "DKK NOK" },
  Name { words: "kroner", codes: "DKK NOK" },
  Name { words: "kronor", codes: "SEK" },
  Name { words: "lira", codes: "TRY" },
  Name { words: "pesos", codes: peso_codes },
  Name { words: "pounds", codes: "EGP FKP GBP GIP LBP SDG SHP SSP SYP", read_as: "GBP" },
  Name { words: "rand", codes: "ZAR" },
  Name { words: "reais", codes: "BRL" },
  Name { words: "renminbi", codes: "CNY" },
  Name { words: "riyals", codes: "QAR SAR" },
  Name { words: "rmb", codes: "CNY" },
  Name { words: "rupees", codes: "INR LKR MUR NPR PKR SCR" },
  Name { words: "shillings", codes: "KES SOS TZS UGX" },
  Name { words: "yen", codes: "JPY", read_as: "JPY" },
  Name { words: "yuan", codes: "CNY" },
  Name { words: "zloty", codes: "PLN" },
  Name { words: "euro", read_as: "EUR" },
  Name { words: "japanese yen", read_as: "JPY" },
  Name { words: "sterling", read_as: "GBP" },
]

// Each with its codes.
const common_names: List<(Text, Text)> = names.filter_map(name => (name.words, try name.codes))

// Each with its code. Those of one word are looked up in capitals, as a code is.
const read_names: List<(Text, Text)> = names.filter_map(name => (name.words, try name.read_as))
const read_phrases: List<(Text, Text)> = read_names.filter(((name, _)) => name.has(' '))

const read_words: List<(Text, Text)> = read_names.filter_map(((name, code)) => if name.has(' ') {
  none
} else {
  (name.upper_ascii(), code)
})

// Short forms and withdrawn codes. They may be prose too, as in "Canadian business".
table short_name(word: Str) -> Str? {
  "australian" or "aus" => "AUD"
  "canadian" or "cdn"   => "CAD"
  "hk"                  => "HKD"
  "nz"                  => "NZD"
  "swiss" or "sfr"      => "CHF"
  "stg"                 => "GBP"
  "kr"                  => "DKK ISK NOK SEK"
  "rs"                  => "INR LKR MUR NPR PKR SCR"
  "rm"                  => "MYR"
  "nis"                 => "ILS"
  "ntd"                 => "TWD"
  "cnh"                 => "CNY"
  "ats" or "bef" or "dem" or "dm" or "esp" or "fim" or "frf" or "hrk" or "itl" or "nlg" => ""
  else                  => none
}

// Where a word that may be a code stands.
pub type Setting =
  | before_word    // as in "5m all risks"
  | in_aside       // as in "5m in all"
  | after_heading  // alone in brackets, as in "Layer 3 (Top)"
  | as_name        // all that a currency line or a heading gives, as in "Currency: all"

// "ALL" and "TOP" are currencies' codes, but more often English.
pub fn is_english(word: Str, setting: Setting) -> Bool {
  match setting {
    :before_word | :in_aside | :after_heading =>
      word.equals_no_case_ascii("all") or word.equals_no_case_ascii("top")
    :as_name => word is "all" | "All"
  }
}
