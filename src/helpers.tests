// Helpers that several modules' tests share.
import random
import ./flatten { Flattened }
import ./moves
import ./packing
import ./rewrites

pub fn one_of(choices: [Text], edit rng: random.Rng) -> Text { choices[rng.below(choices.size)] }

pub fn capitalized(word: Str) -> Text {
  concat([word.bytes[..1].upper_ascii(), word.bytes[1..]]).utf8_lossy()
}

// Returns a rewrite as the command `rewrites` would print it.
pub fn described(code: [u8]) -> Text { rewrites.decode(code).describe().utf8_lossy() }

pub fn flattened(list: Str) -> Flattened { flatten.flatten(moves.parse(list)) }

pub fn pack_of(list: Str) -> List<u8> { packing.pack_moves(flattened(list).moves()).bytes }
