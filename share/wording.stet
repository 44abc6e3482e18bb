// Phrases that the history and the screens share.

pub fn samples_a_day(samples: Int, test: Str) -> Text {
  "{samples.with_noun("sample", "samples")} a day of {test}"
}

expect samples_a_day(1, "PFAS") == "1 sample a day of PFAS"
expect samples_a_day(1200, "PFAS") == "1,200 samples a day of PFAS"
