// Resolves short hashes back to recently heard call signs, and tells a sender how short a hash is
// safe.

pub module

import ./call_sign
import ./short_hash

pub type CallSign = call_sign.CallSign
pub type InvalidCallSign = call_sign.InvalidCallSign
pub type HashLength = short_hash.HashLength
pub type ShortHash = short_hash.ShortHash
