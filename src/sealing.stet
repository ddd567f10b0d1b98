// Fills a file from its start, and keeps the SHA-256 of exactly what it has written.
import codec
import io
import sha256 { Sha256 }
import ./history { Seal }

pub spec fn is_digest_of(digest: Str, contents: [u8]) -> Bool {
  codec.hex_decoded(digest) is some(bytes) and bytes == sha256.sha256_of(contents)
}

pub spec fn is_seal_of(seal: Seal, contents: [u8]) -> Bool {
  seal.size == contents.size and is_digest_of(seal.digest, contents)
}

pub type Sealer {
  hash: Sha256 = Sha256.new(),
  pub readonly size: Size = 0,
  pub readonly contents: ProofOnly<List<u8>> = proof_only([]),
}
  claim @hash.has_input(@contents) and @size == @contents.size

pub fn Sealer.new() -> Sealer {
  claim result.contents == []

  Sealer {}
}

pub fn Sealer.add(edit self, bytes: [u8]) {
  claim @contents == old @contents + bytes

  @size += bytes.size
  @hash.add(bytes)
  @contents = proof_only(@contents + bytes)
}

// Adds the bytes to the file too, which has to hold just what was added before.
pub fn Sealer.write(edit self, file: io.File, bytes: [u8]) {
  file.write_at(@size, bytes)
  @add(bytes)
}

pub fn Sealer.seal(self) -> Seal {
  claim is_seal_of(result, @contents)

  Seal { size: @size, digest: codec.hex(@hash.digest()) }
}
