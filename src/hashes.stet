// The two ways that a SHA-256 is cut short.
import sha256

// Tells one packet or query from another. A CRC wouldn't, since each packet ends with its own.
pub fn fingerprint(bytes: [u8]) -> u64 {
  sha256.sha256(bytes).be64(0) else panic("a digest is longer")
}

// As much of a text's digest as a query carries.
pub fn short_digest(digest: [u8; 32]) -> u32 { digest.be32(0) else panic("a digest is longer") }
