// Takes FASTA text as far as a survey or a network, for the tests of any module.
import ./fasta
import ./merges { Merge, Merges }
import ./network { Network }
import ./survey { Survey }
import ./variants { Limit }

// `captive`, `limit` and `merge` stand for --captive, --max-unknown and --merge.
pub fn survey_of(
  input: Str,
  captive: [Text] = ["zoo"],
  limit: Limit? = none,
  merge: [Merge] = [],
) -> Survey {
  alignment = fasta.parse(input)
  Survey.of(alignment, captive, limit, Merges.of(merge, alignment.samples))
}

// The zoo is captive.
pub fn network_of(input: Str, limit: Limit? = none) -> Network {
  Network.of(survey_of(input, limit: limit))
}
