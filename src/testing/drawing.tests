// For tests that draw their steps from a seed.
import random { Rng }

pub fn one_of<T: Copy>(edit rng: Rng, choices: [T]) -> T { choices[rng.below(choices.size)] }
