// Helpers that the tests of several modules share.
import random { Rng }

pub fn pick(choices: [Text], edit rng: Rng) -> Text { choices[rng.below(choices.size)] }
