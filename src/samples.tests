// Small values for the tests that don't run the server.
import random { Rng }

pub fn hour(count: Int) -> Moment { Moment.epoch() + 1h * count }

pub fn pick(edit rng: Rng, names: [Text]) -> Text { names[rng.below(names.size)] }
